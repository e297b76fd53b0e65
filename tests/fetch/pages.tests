// Which pages a fetch with no guess asks for, what it gives, and how much it holds.

import slices { Fetch, Length, Slice }
import ../model {
  Request, all_requests, combined, horizon, numbers, picked_in_turn, random_chain, settling_length,
  striding_chain,
}
import ./limits {
  SmallPage, check_any_fetch, check_search, check_told, moments, pages_of, wasted_pages,
}
import ./service { Outcome, Service, take_ready }

test "told the length at the start, each page's picked items are ready at once" {
  service = Service { length: 95 }
  var fetch = Fetch<Int>.new(Slice(step: -30), 10)
  fetch.tell_length(95)
  for (page, item) in [(9, 94), (6, 64), (3, 34), (0, 4)] {
    expect fetch.wanted_page() == page
    fetch.supply(page, service.page(page))
    expect fetch.held_count() == 0 and take_ready(edit fetch) == [item]
  }

  expect fetch.wanted_page() is none
}

test "with no hold-back it skips pages, and stops at the first short one" {
  short = Service { length: 72 }.fetch(Slice(step: 25))
  expect short == Outcome { pages: [0, 2, 5, 7], items: [0, 25, 50] }

  full = Service { length: 80 }.fetch(Slice(step: 25))
  expect full == Outcome { pages: [0, 2, 5, 7, 10], items: [0, 25, 50, 75] }
}

test "with no hold-back it stops after the last page that it picks from" {
  service = Service { length: 1_000_000, page_size: 100 }
  expect service.fetch(Slice().drop_first(500_000).first(10))
    == Outcome { pages: [5000], items: numbers(500_000, 500_010) }
  expect service.fetch(Slice().first(0)) == Outcome {}
}

test "a slice that settles asks for no page past that length" {
  slice = Slice().first(25).reversed()
  long = Service { length: 1000 }.fetch(slice)
  expect long.pages.sorted() == [0, 1, 2] and long.items == numbers(0, 25).reversed()

  short = Service { length: 12 }.fetch(slice)
  expect short.pages.all(page => page <= 2) and short.items == numbers(0, 12).reversed()
}

// These were recorded before a fetch took guesses, and have to stay as they are.
test "with no guess, a search asks for the pages that it always has" {
  last_three = Slice().last(3)
  cases: List<(Slice, Int, List<Int>)> = [
    (last_three, 0, [0]),
    (last_three, 7, [0]),
    (last_three, 10, [0, 2, 1]),
    (last_three, 30, [0, 2, 6, 4, 3]),
    (last_three, 47, [0, 2, 6, 4]),
    (last_three, 1000, [0, 2, 6, 14, 30, 62, 126, 94, 110, 102, 98, 100, 99]),
    (Slice().reversed(), 47, [0, 2, 6, 4, 3, 1]),
    (Slice().drop_last(3).step_by(20), 95, [0, 2, 6, 14, 10, 8, 9, 4]),
    (Slice().first(500).reversed(), 47, [49, 0, 2, 6, 4, 3, 1]),
  ]

  for (slice, length, pages) in cases { expect Service { length }.fetch(slice).pages == pages }
}

test "the last three of a million take few pages" {
  outcome = Service { length: 1_000_000, page_size: 100 }.fetch(Slice().last(3))
  expect outcome.items == [999_997, 999_998, 999_999] and outcome.pages.size <= 31
}

test "a million are reversed in little room" {
  outcome = Service { length: 1_000_000, page_size: 100 }.fetch(Slice().reversed())
  expect outcome.items == numbers(0, 1_000_000).reversed()
  expect outcome.pages.size <= 10_030 and outcome.most_held <= 3000
}

test "an empty list takes at most two pages" {
  outcome = Service { length: 0, page_size: 100 }.fetch(each(Slice().last(3), Slice().reversed()))
  expect outcome.items == [] and outcome.pages.size <= 2
}

test "an item that turns out to be among the last three is never ready" {
  slice = Slice().drop_last(3).step_by(10)
  expect Service { length: 23 }.fetch(slice).items == [0, 10]
  expect Service { length: 24 }.fetch(slice).items == [0, 10, 20]
}

test "a length that comes after the first page ends the search" {
  outcome = Service { length: 95 }.fetch(Slice().last(7), tells_after: 1)
  expect outcome.pages == [0, 8, 9] and outcome.items == numbers(88, 95)
}

test "a reply's length can be told before its page is supplied" {
  service = Service { length: each(0, 4, 10, 25) }
  var fetch = Fetch<Int>.new(Slice().reversed(), 10), pages = List<Int>()
  while fetch.wanted_page() is some(page) {
    fetch.tell_length(service.length)
    fetch.supply(page, service.page(page))
    pages.push(page)
  }

  expect take_ready(edit fetch) == numbers(0, service.length).reversed()
  if service.length == 25 { expect pages == [0, 2, 1] } else { expect pages == [0] }
}

test "asking again after telling the length gives up the page that was asked for" {
  var fetch = Fetch<Int>.new(Slice().last(1), 10)
  expect fetch.wanted_page() == 0
  fetch.tell_length(95)
  expect fetch.wanted_page() == 9
  fetch.supply(9, numbers(90, 95))
  expect take_ready(edit fetch) == [94] and fetch.wanted_page() is none
}

test "the longest lists work" {
  length = Int.max_value() - each(0..12)
  service = Service { length, page_size: each(1, 2, 7, 10) }
  told = each(none, 0, 1)
  expect service.fetch(Slice().last(3), told).items == numbers(length - 3, length)
  expect service.fetch(Slice(step: -(1 << 62)), told).items == [length - 1, length - 1 - (1 << 62)]
  expect service.fetch(Slice(length - 2), told).items == [length - 2, length - 1]
}

test "the largest pages work" {
  service = Service { length: 3, page_size: each(1 << 62, Int.max_value()) }
  expect service.fetch(Slice().reversed()).items == [2, 1, 0]
}

fn check_settled(outcome: Outcome, service: Service, settles_at: Int) {
  expect outcome.pages.all(page => page * service.page_size < settles_at)
  if service.length >= settles_at { expect wasted_pages(outcome, service) <= 1 }
}

// The pages that a long list's selection is on, up to the first that's short in this list.
fn pages_until_short(long_selection: [Int], service: Service) -> List<Int> {
  var pages = pages_of(long_selection, service)
  if pages.find_where(page => service.page(page).size < service.page_size) is some(index) {
    pages.truncate(index + 1)
  }

  pages
}

fn check_paging(requests: [Request], services: [Service]) {
  (slice, settles_at) = (combined(requests), settling_length(requests))
  holds_nothing = slice.hold_back() == :at_most(0)
  (calm, period) = horizon(requests)
  long_selection = picked_in_turn(requests, calm + period + 500)
  for service in services {
    picked = picked_in_turn(requests, service.length)
    for tells_after in moments {
      outcome = service.fetch(slice, tells_after)
      expect outcome.items == picked
      check_any_fetch(outcome, service)
      if settles_at is some(length) { check_settled(outcome, service, length) }
      if holds_nothing { expect outcome.most_held == 0 }
      if tells_after is some(count) {
        check_told(outcome, service, count)
      } else if holds_nothing {
        expect outcome.pages == pages_until_short(long_selection, service)
      }
    }
  }
}

test "every small slice keeps to the rules for pages" {
  set_time_limit(120s)
  page_size = each(1, 3)
  services = List.filled_by(11, length => Service { length, page_size })
  for request in all_requests(4, 2) { check_paging([request], services) }
}

test "a chain keeps to the rules for pages" (seed: u64, page_size: SmallPage, length: u8) {
  services = [0, 1, 7, 16, 31, 60, Int(length)].map(each_length => {
    Service { length: each_length, page_size }
  })

  check_paging(random_chain(seed), services)
  check_paging(striding_chain(seed), services)
}

test "a fetch copes with any Int" (requests: List<Request>, page_size: SmallPage, length: u8) {
  service = Service { length, page_size }
  outcome = service.fetch(combined(requests))
  expect outcome.items == picked_in_turn(requests, length)
  check_any_fetch(outcome, service)
}

test "a search keeps within its allowance next to each power of two" {
  for power in 1..63 {
    for length in (1 << power) - 2..=(1 << power) + 1 {
      for page_size in 1..=4 { check_search(Service { length, page_size }) }
    }
  }
}

test "a search keeps within its allowance at any length" (length: Length, page_size: SmallPage) {
  check_search(Service { length, page_size })
}
