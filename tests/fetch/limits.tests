// Checks a whole fetch against README.md's limits on the pages that it asks for and the items that
// it holds.

import slices { Slice }
import ./service { Guess, Outcome, Service }

pub type SmallPage = Int where 1 <= it <= 12

// When a fetch is told the length: never, or once this many pages have been supplied.
pub const moments: List<Int?> = [none, 0, 1, 2, 4]

// The pages that these positions are on, in the order that they come.
pub fn pages_of(positions: [Int], service: Service) -> List<Int> {
  var pages = positions.map(position => position / service.page_size)
  pages.dedup()
  pages
}

// Twice the number of binary digits in the count of pages, and two more.
fn allowance(service: Service) -> Int {
  count = service.length.ceil_div(service.page_size)
  if count == 0 { 2 } else { 2 * count.to_radix(2, 0).size + 2 }
}

pub fn wasted_pages(outcome: Outcome, service: Service) -> Int {
  useful = pages_of(outcome.items, service)
  outcome.pages.count(page => not useful.has(page))
}

pub fn check_any_fetch(outcome: Outcome, service: Service, guess_count: Size = 0) {
  limit = allowance(service) + 2 * guess_count
  expect Set.of(outcome.pages).size == outcome.pages.size
  expect wasted_pages(outcome, service) <= limit
  expect outcome.most_held <= limit * service.page_size
}

pub fn check_told(outcome: Outcome, service: Service, told_after: Int) {
  earlier = outcome.pages.first_items(told_after)
  expect outcome.pages[earlier.size..]
    == pages_of(outcome.items, service).filter(page => not earlier.has(page))
  if told_after == 0 { expect outcome.most_held == 0 }
}

// The second slice first wastes a page on the place where it settles.
pub fn check_search(service: Service, guesses: [Guess] = []) {
  for slice in [Slice().last(1), Slice().first(Int.max_value()).last(1)] {
    outcome = service.fetch(slice, guesses: guesses)
    expect outcome.items == slice.resolve(service.length).list()
    check_any_fetch(outcome, service, guesses.size)
  }
}
