// Which pages a fetch asks for when it's given a guess at the length, and when it isn't.

import slices { Fetch, Slice }
import ./model { numbers }
import ./service { Guess, Outcome, Service, take_ready }

// Runs a whole fetch, with these guesses given in turn at the start.
fn Service.guessing(self, slice: Slice, lengths: [Int]) -> Outcome {
  @fetch(slice, guesses: lengths.map(length => Guess { length }))
}

// These were recorded before a fetch took guesses, and have to stay as they are.
test "with no guess, a search asks for the pages that it always has" {
  last_three = Slice().last(3)
  cases: List<(Slice, Int, List<Int>)> = [
    (last_three, 0, [0]),
    (last_three, 7, [0]),
    (last_three, 10, [0, 2, 1]),
    (last_three, 30, [0, 2, 6, 4, 3]),
    (last_three, 47, [0, 2, 6, 4]),
    (last_three, 1000, [0, 2, 6, 14, 30, 62, 126, 94, 110, 102, 98, 100, 99]),
    (Slice().reversed(), 47, [0, 2, 6, 4, 3, 1]),
    (Slice().drop_last(3).step_by(20), 95, [0, 2, 6, 14, 10, 8, 9, 4]),
    (Slice().first(500).reversed(), 47, [49, 0, 2, 6, 4, 3, 1]),
  ]

  for (slice, length, pages) in cases { expect Service { length }.fetch(slice).pages == pages }
}

test "a right guess gets the last three of a million from one page" {
  outcome = Service { length: 1_000_003, page_size: 100 }.guessing(Slice().last(3), [1_000_003])
  expect outcome == Outcome { pages: [10_000], items: [1_000_000, 1_000_001, 1_000_002] }
}

test "a right guess reverses a list with nothing held" {
  expect Service { length: 35 }.guessing(Slice().reversed(), [35])
    == Outcome { pages: [3, 2, 1, 0], items: numbers(0, 35).reversed(), most_held: 0 }
}

test "a wrong guess on the right page finds the end" {
  expect Service { length: 95 }.guessing(Slice().last(7), [92])
    == Outcome { pages: [9, 8], items: [88, 89, 90, 91, 92, 93, 94], most_held: 5 }
}

test "a guess that's too high gets an empty page, and the search goes on" {
  outcome = Service { length: 25 }.guessing(Slice().last(3), [995])
  expect outcome.pages[0] == 99 and outcome.pages.size <= 9 and outcome.items == [22, 23, 24]
}

test "a guess that's too low gets a full page, and the search goes on" {
  outcome = Service { length: 95 }.guessing(Slice().last(3), [15])
  expect outcome.pages[0] == 1 and outcome.pages.size <= 13 and outcome.items == [92, 93, 94]
}

test "a near miss that lands on another page may save nothing" {
  outcome = Service { length: 1_000_003, page_size: 100 }.guessing(Slice().last(3), [1_000_150])
  expect outcome.pages[0] == 10_001 and outcome.pages.size == 26 and outcome.most_held == 2400
  expect outcome.items == [1_000_000, 1_000_001, 1_000_002]
}

test "a told length overrules a guess" {
  outcome = Service { length: 95 }.fetch(Slice().last(3), tells_after: 0, [Guess { length: 15 }])
  expect outcome == Outcome { pages: [9], items: [92, 93, 94] }
}

test "the page that was asked for before a guess is still accepted" {
  service = Service { length: 47 }
  var fetch = Fetch<Int>.new(Slice().last(3), 10)
  expect fetch.wanted_page() == 0
  fetch.supply(0, service.page(0))
  fetch.guess_length(7)
  expect fetch.wanted_page() == 2

  fetch.guess_length(47)
  fetch.supply(2, service.page(2))
  expect fetch.wanted_page() == 4
  fetch.supply(4, service.page(4))
  expect fetch.wanted_page() is none and take_ready(edit fetch) == [44, 45, 46]
}

test "a guess that was replaced doesn't come back when a page rules out the later one" {
  (guesses, pages): (List<Int>, List<Int>) = each(([95, 7], [2, 6, 14, 10, 8, 9]), ([95], [9]))
  service = Service { length: 95 }
  var fetch = Fetch<Int>.new(Slice().last(3), 10)
  expect fetch.wanted_page() == 0
  for length in guesses { fetch.guess_length(length) }
  fetch.supply(0, service.page(0))

  for page in pages {
    expect fetch.wanted_page() == page
    fetch.supply(page, service.page(page))
  }

  expect fetch.wanted_page() is none and take_ready(edit fetch) == [92, 93, 94]
}

test "a guess below 1 is ignored, and any other replaces the one before" {
  (service, slice, too_low) =
    (Service { length: 47 }, Slice().last(3), each(-5, 0, Int.min_value()))
  expect service.guessing(slice, [too_low]).pages == [0, 2, 6, 4]
  expect service.guessing(slice, [995, 47, too_low]).pages == [4]
}

test "a slice that settles, or holds nothing back, ignores a guess" {
  expect Service { length: 72 }.guessing(Slice(step: 25), [45]).pages == [0, 2, 5, 7]

  settling = Service { length: 1000 }.guessing(Slice().first(25).reversed(), [13])
  expect settling.pages == [2, 1, 0] and settling.items == numbers(0, 25).reversed()
}

test "a slice that settles ignores even a right guess" {
  (service, slice) = (Service { length: 35 }, Slice().first(1_000_000).reversed())
  expect service.guessing(slice, [35]) == service.fetch(slice)
}

test "a slice that settles only beyond the largest Int takes a guess" {
  slice = Slice().drop_first(1).first(Int.max_value()).last(1)
  expect slice.is_independent_of_length() and slice.settles_at() is none
  expect Service { length: 47 }.guessing(slice, [47]) == Outcome { pages: [4], items: [46] }
}

test "a guess that ends on a full page is checked by the page after it" {
  right = Service { length: 30 }.guessing(Slice().last(3), [30])
  expect right.pages == [2, 3] and right.items == [27, 28, 29]

  wrong = Service { length: 95 }.guessing(Slice().last(3), [30])
  expect wrong.pages[..2] == [2, 3] and wrong.items == [92, 93, 94]
}

test "a guess doesn't ask again for either of those pages" {
  (service, slice) = (Service { length: 30 }, Slice().last(3))
  expect service.fetch(slice, guesses: [Guess { length: 30, after: 2 }]).pages == [0, 2, 3]
  expect service.fetch(slice, guesses: [Guess { length: 35 }, Guess { length: 30, after: 1 }]).pages
    == [3, 2]
}

test "the largest guess works" {
  (longest, page_size) = (Int.max_value(), each(1, 7, 10))
  right = Service { length: longest, page_size }.guessing(Slice().last(1), [longest])
  expect right == Outcome { pages: [(longest - 1) / page_size], items: [longest - 1] }
  expect Service { length: 25, page_size }.guessing(Slice().last(1), [longest]).items == [24]
}
