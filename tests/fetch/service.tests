// A paged list whose items equal their positions, and a caller who fetches from it.

import slices { Fetch, Length, PageSize, Refusal, Slice }
import ../model { numbers }

pub data Service { length: Length, page_size: PageSize = 10 }

pub fn Service.page(self, number: Length) -> List<Int> {
  first = number * @page_size
  numbers(first, first + (@length - first).clamp(0, @page_size))
}

pub data Outcome { pages: List<Int> = [], items: List<Int> = [], most_held: Size = 0 }

// A guess that's given once `after` pages have been supplied.
pub data Guess { length: Int, after: Size = 0 }

// Runs a whole fetch. It tells the length once `tells_after` pages have been supplied.
pub fn Service.fetch(
  self,
  slice: Slice,
  tells_after: Int? = none,
  guesses: [Guess] = [],
) -> Outcome {
  var fetch = Fetch<Int>.new(slice, @page_size), outcome = Outcome {}
  loop {
    for guess in guesses {
      if guess.after == outcome.pages.size { fetch.guess_length(guess.length) }
    }

    if tells_after == outcome.pages.size { fetch.tell_length(@length) }
    outcome.items += take_ready(edit fetch)
    page = fetch.wanted_page() else break
    fetch.supply(page, @page(page))
    outcome.pages.push(page)
    outcome.most_held = max(outcome.most_held, fetch.held_count())
  }

  expect fetch.held_count() == 0
  outcome
}

pub fn take_ready(edit fetch: Fetch<Int>) -> List<Int> {
  var items = List<Int>()
  while fetch.next() is some(item) { items.push(item) }
  items
}

pub fn refusal_of_page(edit fetch: Fetch<Int>, page: Int, items: List<Int>) -> Refusal? {
  fetch.supply(page, items) catch refusal { return refusal }
  none
}

pub fn refusal_of_length(edit fetch: Fetch<Int>, length: Int) -> Refusal? {
  fetch.tell_length(length) catch refusal { return refusal }
  none
}

// Hands over what the list has on this page, whether or not the fetch is waiting for it.
pub fn Service.deliver(self, edit fetch: Fetch<Int>, page: Int) -> Refusal? {
  refusal_of_page(edit fetch, page, @page(page))
}
