// Applies a slice to a list that comes in pages, and asks for few of them. The terms in the claims
// are defined in fetch_terms.stet.
//
// Four words tell pages apart:
// - The needed page is the one to get next. A length or a guess can change it at any time.
// - The wanted page is what the caller is told: the page that's needed when it calls `wanted_page`.
// - The asked page is the last wanted page, which the caller may be getting. It's remembered until
//   it's accepted, even if another is needed by then.
// - The awaited page is the only one that `supply` accepts. It's the asked page, or the needed page
//   if none is asked.

part of slices

// Ask `wanted_page` what to get, give it that page's number and items with `supply`, and take
// what's ready with `next`. Page p begins at position p times the page size.
pub unique type Fetch<T: Owned> {
  slice: Slice,
  settles_at: Length?,
  has_no_hold_back: Bool,
  pages: Pages,
  asked: Length? = none,
  // The latest guess at the length that wasn't ignored. It only chooses which page to ask for, and
  // stops mattering once `pages` rules it out or knows the length.
  guess: Length? = none,
  stock: Stock<T>,
}
  claim if @slice.settles_at() returns settled { @settles_at == settled }
  claim if @settles_at is some(length) { @slice.is_settled_from(length) }
  claim @has_no_hold_back == (@slice.hold_back() is :at_most(0))
  claim if @asked is some(page) {
    not @pages.accepted.has(page) and page * @pages.size < longest_input
  }
  claim @is_searching() == not (@has_no_hold_back or is_decided(@settles_at, @pages))
  claim if @guess is some(length) { length >= 1 and @takes_guesses() }
  claim has_supplied_items(@stock, @pages) and @stock.is_caught_up()
  claim if @stock.picked is some(picked) {
    is_foreseen(picked, @slice, @pages)
  } else {
    not is_decided(@settles_at, @pages)
  }

pub fn Fetch.new(slice: Slice, page_size: PageSize) -> Fetch<T> {
  claim never panics except ["deep recursion"]
  claim terminates
  claim result.slice == slice and result.page_size() == page_size and result.handed_count() == 0
  claim result.accepted_pages().is_empty() and result.supplied().is_empty()
  claim every length: Length { result.allows(length) }
  claim result.held_count() == 0 and result.asked is none and result.open_guess() is none
  claim if slice.hold_back() is :at_most(0) { not result.is_searching() }

  pages = Pages.new(page_size)
  settles_at = slice.settles_at()
  has_no_hold_back = slice.hold_back() is :at_most(0)
  var stock = Stock<T>.new()

  // With no hold-back, a shorter list only cuts the selection short, so there's no need to search.
  if has_no_hold_back or is_decided(settles_at, pages) {
    proof decided_is_foreseeable(slice, settles_at, pages)
    stock.select(slice.resolve(pages.longest))
  }

  Fetch { slice, settles_at, has_no_hold_back, pages, stock }
}

// Returns the number of the page to supply next, or none if the fetch is done.
pub fn Fetch.wanted_page(edit self) -> Length? {
  claim never panics
  claim identical(self, Fetch { ..old self, asked: result }) and result == @needed_page()

  // A page that was accepted is never asked for again.
  claim if result is some(page) { not @accepted_pages().has(page) }

  // Nor is one that begins too far on for an Int, for the list to reach it, or for the slice to
  // depend on it.
  claim if result is some(page) { page * @page_size() < @longest_allowed() <= longest_input }
  claim if result is some(page) and @slice.settles_at() returns some(settled) {
    page * @page_size() < settled
  }

  // Unless it's searching, it asks for the first item that it lacks of the longest possible list's
  // selection.
  claim if result is some(page) and not @is_searching() {
    (length, index) = (@pages.longest, @stock.released)
    index < @slice.count_at(length) and page == @slice.position_at(length, index) / @page_size()
  }

  // With a guess, it asks for the page where that puts the last item. If it has that page, it was
  // full, and the next one shows whether the list goes on.
  claim if @open_guess() is some(length) {
    last = (length - 1) / @page_size()
    result == if @accepted_pages().has(last) { last + 1 } else { last }
  }

  @asked = @needed_page()
  @asked
}

// Takes a page's items. It has to be the page that `wanted_page` last named, or the one that it
// would name if it hasn't been called since a page was accepted. If the items are refused, they're
// dropped and nothing else changes.
pub fn Fetch.supply(edit self, page: Int, take items: List<T>) fails Refusal {
  claim never panics except ["deep recursion"]
  claim terminates
  claim match (old self).awaited_page() {
    none => fails :done
    some(awaited) if page != awaited => fails :wrong_page
    some(_) if (old items).size > @page_size() => fails :too_long
    some(_) if not (old @pages).could_have(page, (old items).size) => fails :contradiction
    some(_) => succeeds and @has_taken_page(old self, page, old items)
  }

  claim if fails { identical(self, old self) } else { @asked is none }
  claim @guess == old @guess

  // Only a search leaves items held. Any other page's picked items are ready at once.
  claim (old self).is_searching() or not @is_searching()
  claim if (old self).is_direct() { @is_direct() }

  awaited = @asked else @needed_page() else fail :done
  if page != awaited { fail :wrong_page }

  spec before = @pages
  @pages.accept_page(page, items.size)
  @asked = none
  @stock.add(page * @pages.size, items)
  proof narrowing_cuts_short(@stock, @slice, before, @pages)
  release_known(edit @stock, @slice, @settles_at, @pages)
  prove if (old self).is_direct() { @stock.held.size == 0 } by {
    needed_page_leaves_nothing(old @stock, @stock, @pages, page)
  }
}

// Takes the length of the whole list, at any time. If it's refused, nothing changes.
pub fn Fetch.tell_length(edit self, length: Int) fails Refusal {
  claim never panics except ["deep recursion"]
  claim terminates
  claim if (old self).allows(length) {
    succeeds and every other: Int { @allows(other) == (other == length) }
  } else {
    fails :contradiction and identical(self, old self)
  }

  claim @has_pages_of(old self) and @handed_count() == (old self).handed_count()
  claim @asked == old @asked
  claim if succeeds { not @is_searching() }
  claim if (old self).held_count() == 0 { @held_count() == 0 }

  spec before = @pages
  @pages.accept_length(length)
  proof narrowing_cuts_short(@stock, @slice, before, @pages)
  release_known(edit @stock, @slice, @settles_at, @pages)
}

// Takes a guess at the length of the whole list, at any time. A right one spares the search for the
// list's end, and a wrong one raises that search's limits by two pages at most.
pub fn Fetch.guess_length(edit self, length: Int) {
  claim never panics
  claim if (old self).ignores_guess(length) {
    identical(self, old self)
  } else {
    @open_guess() == length
  }

  // Whatever the guess, it has no say in which replies are accepted or which items are given.
  claim identical(self, Fetch { ..old self, guess: @guess })

  // With no hold-back there's no search to spare, and a slice that settles goes by that length
  // instead.
  if @has_no_hold_back or @settles_at is not none { return }

  // A guess is checked on the page of its last item, so it has to have one.
  if length >= 1 and @pages.leaves_open(length) { @guess = length }
}

// Returns the selection's next item, or none if that has to wait for a page, or there are no more.
pub fn Fetch.next(edit self) -> T? {
  spec index = (old self).handed_count()

  claim never panics
  claim @has_pages_of(old self) and identical(@pages, old @pages) and @asked == old @asked
  claim @awaited_page() == (old self).awaited_page() and @guess == old @guess
  claim @is_searching() == (old self).is_searching() and @is_direct() == (old self).is_direct()
  claim @handed_count() == if result is none { index } else { index + 1 }

  // Whichever length the list turns out to have, this is its selection's next item. A fetch that's
  // done returns none only after the last of those.
  claim every length: Length {
    if @allows(length) and result is not none {
      index < @slice.count_at(length)
        and 0 <= @slice.position_at(length, index) < length
        and identical(result, @supplied().get(@slice.position_at(length, index)))
    }
  } by {
    released_is_certain(@stock, @slice, @pages, length)
  }

  claim every length: Length {
    if @allows(length) and result is none and @awaited_page() is none {
      index == @slice.count_at(length)
    }
  } by {
    released_is_certain(@stock, @slice, @pages, length)
  }

  @stock.take_ready()
}

// How many items it has, apart from those that are ready.
pub fn Fetch.held_count(self) -> Size { @stock.held.size }

fn Fetch.needed_page(self) -> Length? {
  claim never panics
  claim if result is some(page) {
    not @pages.accepted.has(page) and page * @pages.size < @pages.longest
  }

  claim if result is some(page) and @settles_at is some(length) { page * @pages.size < length }

  proof picks_below_settling(@slice, @settles_at, @pages.longest, @stock.released)
  if @stock.picked is some(picked) { return (try picked.get(@stock.released)) / @pages.size }

  if @guess is some(length) and @pages.page_to_check(length) is some(page) { return page }

  // One page shows whether the list reaches the length at which the slice settles. If it doesn't,
  // that page also keeps the search below that length.
  if @settles_at is some(length) and @pages.shortest < length <= @pages.longest {
    return (length - 1) / @pages.size
  }

  @pages.probe()
}

// Whether all the lengths that the list may have are known to give the same selection.
fn is_decided(settles_at: Length?, pages: Pages) -> Bool {
  pages.shortest == pages.longest or (settles_at is some(length) and length <= pages.shortest)
}

// Releases what it can of the selection, if enough is known of the length to tell what's picked.
fn release_known<T: Owned>(edit stock: Stock<T>, slice: Slice, settles_at: Length?, pages: Pages) {
  proved require if settles_at is some(length) { slice.is_settled_from(length) }
  proved require only_loses_its_tail(stock, slice, pages)
  claim identical(stock.input, old stock.input) and stock.taken() == (old stock).taken()
  claim stock.is_caught_up() and stock.held.size <= old stock.held.size
  claim old stock.picked is none or stock.picked is not none
  claim if stock.picked is some(picked) {
    is_foreseen(picked, slice, pages)
  } else {
    not is_decided(settles_at, pages)
  }

  proof decided_is_foreseeable(slice, settles_at, pages)
  if stock.picked is not none or is_decided(settles_at, pages) {
    stock.select(slice.resolve(pages.longest))
  }
}
