// The terms that a fetch's claims are written in. None of this is ever run.

part of slices

pub spec fn Fetch.applied_slice(self) -> Slice { @slice }
pub spec fn Fetch.page_size(self) -> Int { @pages.size }
pub spec fn Fetch.accepted_pages(self) -> SpecSet<Int> { @pages.accepted }

// A list of this length could have given all the replies that were accepted.
pub spec fn Fetch.allows(self, length: Int) -> Bool { @pages.allows(length) }

pub spec fn Fetch.longest_allowed(self) -> Int { @pages.longest }

// The accepted replies fit only one length.
pub spec fn Fetch.knows_length(self) -> Bool { @pages.shortest == @pages.longest }

// The items of the accepted pages, by position.
pub spec fn Fetch.supplied(self) -> SpecMap<Int, T> { @stock.input }

// How many items `next` has returned.
pub spec fn Fetch.handed_count(self) -> Int { @stock.taken() }

// It can't yet tell what's picked, and so is looking for the list's end.
pub spec fn Fetch.is_searching(self) -> Bool { @stock.picked is none }

// The page that `wanted_page` last named, until it's accepted.
pub spec fn Fetch.asked_page(self) -> Length? { @asked }

// The only page that `supply` would accept, or none if the fetch is done.
pub spec fn Fetch.awaited_page(self) -> Length? { @asked else @needed_page() }

// It holds nothing, and isn't waiting for any page but that of the selection's next item.
pub spec fn Fetch.is_direct(self) -> Bool {
  not @is_searching() and @held_count() == 0 and @awaited_page() == @needed_page()
}

pub spec fn Fetch.takes_guesses(self) -> Bool {
  @settles_at is none and @slice.hold_back() is not :at_most(0)
}

pub spec fn Fetch.ignores_guess(self, length: Int) -> Bool {
  length < 1 or not @allows(length) or @knows_length() or not @takes_guesses()
}

// The guess that it's going by, or none if there hasn't been one, or it has been settled either
// way.
pub spec fn Fetch.open_guess(self) -> Length? {
  if @guess is some(length) and @allows(length) and not @knows_length() { length } else { none }
}

// Since `earlier`, it has accepted no page.
pub spec fn Fetch.has_pages_of(self, earlier: Fetch<T>) -> Bool {
  @slice == earlier.slice
    and @page_size() == earlier.page_size()
    and identical(@accepted_pages(), earlier.accepted_pages())
    and identical(@supplied(), earlier.supplied())
}

// Since `earlier`, all that has happened is that this page was accepted.
pub spec fn Fetch.has_taken_page(self, earlier: Fetch<T>, page: Length, items: [T]) -> Bool {
  size = earlier.page_size()
  @slice == earlier.slice
    and @page_size() == size
    and @handed_count() == earlier.handed_count()
    and identical(@accepted_pages(), earlier.accepted_pages().with_key(page))
    and (every length: Int {
      @allows(length)
        == (earlier.allows(length) and count_on_page(page, size, length) == items.size)
    })
    and every position: Int {
      identical(
        @supplied().get(position),
        items.get(position - page * size) else earlier.supplied().get(position),
      )
    }
}
