// Checks which pages a fetch asks for, and how much it holds, against slicing real lists.

import random
import slices { Length, Slice }
import ./model {
  Request, all_requests, combined, horizon, picked_in_turn, random_chain, settling_length,
  striding_chain, takes_guesses,
}
import ./service { Guess, Outcome, Service }

// The pages that these positions are on, in the order that they come.
fn pages_of(positions: [Int], service: Service) -> List<Int> {
  var pages = positions.map(position => position / service.page_size)
  pages.dedup()
  pages
}

// Twice the number of binary digits in the count of pages, and two more.
fn allowance(service: Service) -> Int {
  count = service.length.ceil_div(service.page_size)
  if count == 0 { 2 } else { 2 * count.to_radix(2, 0).size + 2 }
}

fn wasted_pages(outcome: Outcome, service: Service) -> Int {
  useful = pages_of(outcome.items, service)
  outcome.pages.count(page => not useful.has(page))
}

fn check_any_fetch(outcome: Outcome, service: Service, guess_count: Size = 0) {
  limit = allowance(service) + 2 * guess_count
  expect Set.of(outcome.pages).size == outcome.pages.size
  expect wasted_pages(outcome, service) <= limit
  expect outcome.most_held <= limit * service.page_size
}

fn check_told(outcome: Outcome, service: Service, told_after: Int) {
  earlier = outcome.pages.first_items(told_after)
  expect outcome.pages[earlier.size..]
    == pages_of(outcome.items, service).filter(page => not earlier.has(page))
  if told_after == 0 { expect outcome.most_held == 0 }
}

fn check_settled(outcome: Outcome, service: Service, settles_at: Int) {
  expect outcome.pages.all(page => page * service.page_size < settles_at)
  if service.length >= settles_at { expect wasted_pages(outcome, service) <= 1 }
}

// The pages that a long list's selection is on, up to the first that's short in this list.
fn pages_until_short(long_selection: [Int], service: Service) -> List<Int> {
  var pages = pages_of(long_selection, service)
  if pages.find_where(page => service.page(page).size < service.page_size) is some(index) {
    pages.truncate(index + 1)
  }

  pages
}

fn check_paging(requests: [Request], services: [Service]) {
  (slice, settles_at) = (combined(requests), settling_length(requests))
  holds_nothing = slice.hold_back() == :at_most(0)
  (calm, period) = horizon(requests)
  long_selection = picked_in_turn(requests, calm + period + 500)
  for service in services {
    picked = picked_in_turn(requests, service.length)
    for tells_after in moments {
      outcome = service.fetch(slice, tells_after)
      expect outcome.items == picked
      check_any_fetch(outcome, service)
      if settles_at is some(length) { check_settled(outcome, service, length) }
      if holds_nothing { expect outcome.most_held == 0 }
      if tells_after is some(count) {
        check_told(outcome, service, count)
      } else if holds_nothing {
        expect outcome.pages == pages_until_short(long_selection, service)
      }
    }
  }
}

const moments: List<Int?> = [none, 0, 1, 2, 4]

test "every small slice keeps to the rules for pages" {
  set_time_limit(120s)
  page_size = each(1, 3)
  services = List.filled_by(11, length => Service { length, page_size })
  for request in all_requests(4, 2) { check_paging([request], services) }
}

type SmallPage = Int where 1 <= it <= 12

test "a chain keeps to the rules for pages" (seed: u64, page_size: SmallPage, length: u8) {
  services = [0, 1, 7, 16, 31, 60, Int(length)].map(each_length => {
    Service { length: each_length, page_size }
  })

  check_paging(random_chain(seed), services)
  check_paging(striding_chain(seed), services)
}

test "a fetch copes with any Int" (requests: List<Request>, page_size: SmallPage, length: u8) {
  service = Service { length, page_size }
  outcome = service.fetch(combined(requests))
  expect outcome.items == picked_in_turn(requests, length)
  check_any_fetch(outcome, service)
}

// The second slice first wastes a page on the place where it settles.
fn check_search(service: Service, guesses: [Guess] = []) {
  for slice in [Slice().last(1), Slice().first(Int.max_value()).last(1)] {
    outcome = service.fetch(slice, guesses: guesses)
    expect outcome.items == slice.resolve(service.length).list()
    check_any_fetch(outcome, service, guesses.size)
  }
}

test "a search keeps within its allowance next to each power of two" {
  for power in 1..63 {
    for length in (1 << power) - 2..=(1 << power) + 1 {
      for page_size in 1..=4 { check_search(Service { length, page_size }) }
    }
  }
}

test "a search keeps within its allowance at any length" (length: Length, page_size: SmallPage) {
  check_search(Service { length, page_size })
}

fn check_guesses(requests: [Request], service: Service, guesses: [Guess], tells_after: Int?) {
  slice = combined(requests)
  outcome = service.fetch(slice, tells_after, guesses)
  expect outcome.items == picked_in_turn(requests, service.length)
  check_any_fetch(outcome, service, guesses.size)
  if tells_after is some(count) { check_told(outcome, service, count) }
  if not takes_guesses(requests) { expect outcome == service.fetch(slice, tells_after) }
}

test "a chain keeps to the rules for pages, whatever is guessed" (seed: u64, page_size: SmallPage) {
  var rng = random.new(seed)
  requests = random_chain(seed)
  for tells_after in moments {
    guesses = List.filled_by(1 + rng.below(4), _ => {
      Guess { length: rng.below(120) - 5, after: rng.below(5) }
    })

    check_guesses(requests, Service { length: rng.below(100), page_size }, guesses, tells_after)
  }
}

test "every small guess adds at most two pages to a search's allowance" {
  service = Service { length: each(0..35), page_size: each(1, 3) }
  for length in 1..70 {
    for after in 0..6 { check_search(service, [Guess { length, after }]) }
  }
}

test "any guesses add at most two pages each to a search's allowance" (
  length: Length,
  page_size: SmallPage,
  drawn: List<(Int, u8)>,
) {
  guesses = drawn.map(((guessed, moment)) => Guess { length: guessed, after: moment % 16 })
  check_search(Service { length, page_size }, guesses)
}

test "after a right guess and its check, only pages with a picked item are asked for" (
  seed: u64,
  page_size: SmallPage,
) {
  requests = random_chain(seed)
  slice = combined(requests)
  if not takes_guesses(requests) { return }

  for length in 1..40 {
    for after in 0..4 {
      service = Service { length, page_size }
      outcome = service.fetch(slice, guesses: [Guess { length, after }])
      earlier = outcome.pages.first_items(after)

      // The last page ends the search if it's short, and otherwise the empty one after it does.
      var checks: List<Int> = [(length - 1) / page_size]
      if length % page_size == 0 { checks.push(length / page_size) }
      checks.retain(page => not earlier.has(page))
      expect outcome.pages[earlier.size..].starts_with(checks)
      check_told(outcome, service, earlier.size + checks.size)
    }
  }
}
