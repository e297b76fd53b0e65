// Applies a slice to a list that comes in pages, and asks for few of them.

part of slices

// Ask `wanted_page` what to get, give it that page's items with `supply`, and take what's ready
// with `next`. Page p begins at position p times the page size.
pub unique type Fetch<T: Owned> {
  slice: Slice,
  settles_at: Length?,
  pages: Pages,
  // The page that the caller is getting. A length that's told meanwhile can change which page is
  // needed, but not which one the reply belongs to.
  asked: Length? = none,
  stock: Stock<T>,
}

pub fn Fetch.new(slice: Slice, page_size: PageSize) -> Fetch<T> {
  pages = Pages.new(page_size)
  var stock = Stock<T>.new()

  // With no hold-back, a shorter list only cuts the selection short, so there's no need to search.
  if slice.hold_back() == :at_most(0) { stock.select(slice.resolve(pages.longest)) }
  Fetch { slice, settles_at: slice.settles_at(), pages, stock }
}

// Returns the number of the page to supply next, or none if the fetch is done.
pub fn Fetch.wanted_page(edit self) -> Length? {
  @asked = @needed_page()
  @asked
}

// Takes the items of the page that `wanted_page` last named. If they're refused, they're dropped
// and nothing else changes.
pub fn Fetch.supply(edit self, take items: List<T>) fails Refusal {
  page = @asked else @needed_page() else fail :done
  @pages.accept_page(page, items.size)
  @asked = none
  @stock.add(page * @pages.size, items)
  release_known(edit @stock, @slice, @settles_at, @pages)
}

// Takes the length of the whole list, at any time. If it's refused, nothing changes.
pub fn Fetch.tell_length(edit self, length: Int) fails Refusal {
  @pages.accept_length(length)
  release_known(edit @stock, @slice, @settles_at, @pages)
}

// Returns the selection's next item, or none if that has to wait for a page, or there are no more.
pub fn Fetch.next(edit self) -> T? { @stock.take_ready() }

// How many items it has, apart from those that are ready.
pub fn Fetch.held_count(self) -> Size { @stock.held.size }

fn Fetch.needed_page(self) -> Length? {
  if @stock.picked is some(picked) { return (try picked.get(@stock.released)) / @pages.size }

  // One page shows whether the list reaches the length at which the slice settles. If it doesn't,
  // that page also keeps the search below that length.
  if @settles_at is some(length) and @pages.shortest < length <= @pages.longest {
    return (length - 1) / @pages.size
  }

  @pages.probe()
}

// Releases what it can of the selection, if enough is known of the length to tell what's picked.
fn release_known<T: Owned>(edit stock: Stock<T>, slice: Slice, settles_at: Length?, pages: Pages) {
  has_settled = settles_at is some(length) and length <= pages.shortest
  if stock.picked is not none or has_settled or pages.shortest == pages.longest {
    stock.select(slice.resolve(pages.longest))
  }
}
