// Which pages a fetch asks for when it's given a guess at the length, and which guesses it ignores.

import random
import slices { Fetch, Length, PageSize, Slice }
import ../model { Request, combined, numbers, picked_in_turn, random_chain, settling_length }
import ./limits { SmallPage, check_any_fetch, check_search, check_told, moments }
import ./service { Guess, Outcome, Service, take_ready }

// Runs a whole fetch, with these guesses given in turn at the start.
fn Service.guessing(self, slice: Slice, lengths: [Int]) -> Outcome {
  @fetch(slice, guesses: lengths.map(length => Guess { length }))
}

test "a right guess gets the last three of a million from one page" {
  outcome = Service { length: 1_000_003, page_size: 100 }.guessing(Slice().last(3), [1_000_003])
  expect outcome == Outcome { pages: [10_000], items: [1_000_000, 1_000_001, 1_000_002] }
}

test "a right guess reverses a list with nothing held" {
  expect Service { length: 35 }.guessing(Slice().reversed(), [35])
    == Outcome { pages: [3, 2, 1, 0], items: numbers(0, 35).reversed(), most_held: 0 }
}

test "a wrong guess on the right page finds the end" {
  expect Service { length: 95 }.guessing(Slice().last(7), [92])
    == Outcome { pages: [9, 8], items: [88, 89, 90, 91, 92, 93, 94], most_held: 5 }
}

test "a guess that's too high gets an empty page, and the search goes on" {
  outcome = Service { length: 25 }.guessing(Slice().last(3), [995])
  expect outcome.pages[0] == 99 and outcome.pages.size <= 9 and outcome.items == [22, 23, 24]
}

test "a guess that's too low gets a full page, and the search goes on" {
  outcome = Service { length: 95 }.guessing(Slice().last(3), [15])
  expect outcome.pages[0] == 1 and outcome.pages.size <= 13 and outcome.items == [92, 93, 94]
}

test "a near miss that lands on another page may save nothing" {
  outcome = Service { length: 1_000_003, page_size: 100 }.guessing(Slice().last(3), [1_000_150])
  expect outcome.pages[0] == 10_001 and outcome.pages.size == 26 and outcome.most_held == 2400
  expect outcome.items == [1_000_000, 1_000_001, 1_000_002]
}

test "a told length overrules a guess" {
  outcome = Service { length: 95 }.fetch(Slice().last(3), tells_after: 0, [Guess { length: 15 }])
  expect outcome == Outcome { pages: [9], items: [92, 93, 94] }
}

test "the page that was asked for before a guess is still accepted" {
  service = Service { length: 47 }
  var fetch = Fetch<Int>.new(Slice().last(3), 10)
  expect fetch.wanted_page() == 0
  fetch.supply(0, service.page(0))
  fetch.guess_length(7)
  expect fetch.wanted_page() == 2

  fetch.guess_length(47)
  fetch.supply(2, service.page(2))
  expect fetch.wanted_page() == 4
  fetch.supply(4, service.page(4))
  expect fetch.wanted_page() is none and take_ready(edit fetch) == [44, 45, 46]
}

test "a guess that was replaced doesn't come back when a page rules out the later one" {
  (guesses, pages): (List<Int>, List<Int>) = each(([95, 7], [2, 6, 14, 10, 8, 9]), ([95], [9]))
  service = Service { length: 95 }
  var fetch = Fetch<Int>.new(Slice().last(3), 10)
  expect fetch.wanted_page() == 0
  for length in guesses { fetch.guess_length(length) }
  fetch.supply(0, service.page(0))

  for page in pages {
    expect fetch.wanted_page() == page
    fetch.supply(page, service.page(page))
  }

  expect fetch.wanted_page() is none and take_ready(edit fetch) == [92, 93, 94]
}

test "a guess below 1 is ignored, and any other replaces the one before" {
  (service, slice, too_low) =
    (Service { length: 47 }, Slice().last(3), each(-5, 0, Int.min_value()))
  expect service.guessing(slice, [too_low]).pages == [0, 2, 6, 4]
  expect service.guessing(slice, [995, 47, too_low]).pages == [4]
}

test "a slice that settles, or holds nothing back, ignores a guess" {
  expect Service { length: 72 }.guessing(Slice(step: 25), [45]).pages == [0, 2, 5, 7]

  settling = Service { length: 1000 }.guessing(Slice().first(25).reversed(), [13])
  expect settling.pages == [2, 1, 0] and settling.items == numbers(0, 25).reversed()
}

test "a slice that settles ignores even a right guess" {
  (service, slice) = (Service { length: 35 }, Slice().first(1_000_000).reversed())
  expect service.guessing(slice, [35]) == service.fetch(slice)
}

test "a slice that settles only beyond the largest Int takes a guess" {
  slice = Slice().drop_first(1).first(Int.max_value()).last(1)
  expect slice.is_independent_of_length() and slice.settles_at() is none
  expect Service { length: 47 }.guessing(slice, [47]) == Outcome { pages: [4], items: [46] }
}

test "a guess that ends on a full page is checked by the page after it" {
  right = Service { length: 30 }.guessing(Slice().last(3), [30])
  expect right.pages == [2, 3] and right.items == [27, 28, 29]

  wrong = Service { length: 95 }.guessing(Slice().last(3), [30])
  expect wrong.pages[..2] == [2, 3] and wrong.items == [92, 93, 94]
}

test "a guess doesn't ask again for either of those pages" {
  (service, slice) = (Service { length: 30 }, Slice().last(3))
  expect service.fetch(slice, guesses: [Guess { length: 30, after: 2 }]).pages == [0, 2, 3]
  expect service.fetch(slice, guesses: [Guess { length: 35 }, Guess { length: 30, after: 1 }]).pages
    == [3, 2]
}

test "the largest guess works" {
  (longest, page_size) = (Int.max_value(), each(1, 7, 10))
  right = Service { length: longest, page_size }.guessing(Slice().last(1), [longest])
  expect right == Outcome { pages: [(longest - 1) / page_size], items: [longest - 1] }
  expect Service { length: 25, page_size }.guessing(Slice().last(1), [longest]).items == [24]
}

// Whether a fetch of these requests can have any use for a guess at the length.
fn takes_guesses(requests: [Request]) -> Bool {
  settling_length(requests) is none and combined(requests).hold_back() != :at_most(0)
}

fn check_guesses(requests: [Request], service: Service, guesses: [Guess], tells_after: Int?) {
  slice = combined(requests)
  outcome = service.fetch(slice, tells_after, guesses)
  expect outcome.items == picked_in_turn(requests, service.length)
  check_any_fetch(outcome, service, guesses.size)
  if tells_after is some(count) { check_told(outcome, service, count) }
  if not takes_guesses(requests) { expect outcome == service.fetch(slice, tells_after) }
}

test "a chain keeps to the rules for pages, whatever is guessed" (seed: u64, page_size: SmallPage) {
  var rng = random.new(seed)
  requests = random_chain(seed)
  for tells_after in moments {
    guesses = List.filled_by(1 + rng.below(4), _ => {
      Guess { length: rng.below(120) - 5, after: rng.below(5) }
    })

    check_guesses(requests, Service { length: rng.below(100), page_size }, guesses, tells_after)
  }
}

test "every small guess adds at most two pages to a search's allowance" {
  service = Service { length: each(0..35), page_size: each(1, 3) }
  for length in 1..70 {
    for after in 0..6 { check_search(service, [Guess { length, after }]) }
  }
}

test "any guesses add at most two pages each to a search's allowance" (
  length: Length,
  page_size: SmallPage,
  drawn: List<(Int, u8)>,
) {
  guesses = drawn.map(((guessed, moment)) => Guess { length: guessed, after: moment % 16 })
  check_search(Service { length, page_size }, guesses)
}

test "after a right guess and its check, only pages with a picked item are asked for" (
  seed: u64,
  page_size: SmallPage,
) {
  requests = random_chain(seed)
  slice = combined(requests)
  if not takes_guesses(requests) { return }

  for length in 1..40 {
    for after in 0..4 {
      service = Service { length, page_size }
      outcome = service.fetch(slice, guesses: [Guess { length, after }])
      earlier = outcome.pages.first_items(after)

      // The last page ends the search if it's short, and otherwise the empty one after it does.
      var checks: List<Int> = [(length - 1) / page_size]
      if length % page_size == 0 { checks.push(length / page_size) }
      checks.retain(page => not earlier.has(page))
      expect outcome.pages[earlier.size..].starts_with(checks)
      check_told(outcome, service, earlier.size + checks.size)
    }
  }
}

// What a caller knows of a fetch's search, kept by the rules for guesses as they're worded.
type Search {
  page_size: PageSize,
  lengths: List<Int>,
  accepted: List<Int> = [],
  guess: Int? = none,
}

fn Search.count_on(self, page: Int, length: Int) -> Size {
  Service { length, page_size: @page_size }.page(page).size
}

fn Search.accept(edit self, page: Int, count: Size) {
  @accepted.push(page)
  @lengths = @lengths.filter(length => @count_on(page, length) == count)
  if @guess is some(length) and (@count_on(page, length) != count or @lengths.size == 1) {
    @guess = none
  }
}

fn Search.guessed_page(self) -> Int? {
  page = ((try @guess) - 1) / @page_size
  if @accepted.has(page) { page + 1 } else { page }
}

test "a guess names the next page until it's forgotten, and an ignored one changes nothing" (
  seed: u64,
) {
  var rng = random.new(seed)
  (requests, page_size) = (random_chain(seed), each(1..=5))
  (slice, service) = (combined(requests), Service { length: rng.below(50), page_size })
  can_guess = takes_guesses(requests)

  // The twin gets only the guesses that aren't ignored, and none of the pages that are refused.
  var fetch = Fetch<Int>.new(slice, page_size), twin = Fetch<Int>.new(slice, page_size)

  // Its lengths go past any that a page or a guess speaks of.
  var search = Search { page_size, lengths: numbers(0, 70) }
  loop {
    wanted = fetch.wanted_page()
    expect wanted == twin.wanted_page()
    if search.guess is not none { expect wanted == search.guessed_page() }
    page = wanted else break

    for _ in 0..rng.below(3) {
      length = rng.below(62) - 2
      fetch.guess_length(length)
      if can_guess and length >= 1 and search.lengths.has(length) and search.lengths.size > 1 {
        twin.guess_length(length)
        search.guess = length
      }
    }

    if rng.below(4) == 0 {
      expect fetch.supply(page, List.filled(page_size + 1, 0)) fails :too_long
    }

    if rng.below(4) == 0 { expect fetch.tell_length(-1) fails :contradiction }
    fetch.supply(page, service.page(page))
    twin.supply(page, service.page(page))
    search.accept(page, service.page(page).size)
  }

  expect take_ready(edit fetch) == picked_in_turn(requests, service.length)
}
