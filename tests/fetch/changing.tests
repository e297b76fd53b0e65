// Lists that change during a fetch, with or without a guess or a told length.

import random
import slices { Fetch, Slice }
import ../model { combined, numbers, picked_in_turn, random_chain }
import ./service { Service, take_ready }

test "a log that grows past a guess gives its new last three" {
  var fetch = Fetch<Int>.new(Slice().last(3), 10)
  fetch.supply(0, Service { length: 95 }.page(0))
  fetch.guess_length(95)

  expect fetch.wanted_page() == 9
  fetch.supply(9, Service { length: 96 }.page(9))
  expect take_ready(edit fetch) == [93, 94, 95] and fetch.wanted_page() is none
}

// Seeks the last three of a log that grows by a page with each request, for up to 100 requests. The
// length in each of the first `guess_count` replies is given as a guess.
fn requests_to_catch_up(guess_count: Size) -> Size {
  var fetch = Fetch<Int>.new(Slice().last(3), 10), requests = 0
  while requests < 100 and fetch.wanted_page() is some(page) {
    service = Service { length: 95 + 10 * requests }
    fetch.supply(page, service.page(page))
    if requests < guess_count { fetch.guess_length(service.length) }
    requests += 1
  }

  requests
}

test "a search overtakes a growing log after one guess, but not with a guess from every reply" {
  expect requests_to_catch_up(guess_count: 1) == 7
  expect requests_to_catch_up(guess_count: 100) == 100
}

test "a log that grows past a told length has its last page refused each time" {
  var fetch = Fetch<Int>.new(Slice().last(3), 10)
  fetch.supply(0, Service { length: 95 }.page(0))
  fetch.tell_length(95)

  for _ in 0..3 {
    expect fetch.wanted_page() == 9
    expect fetch.supply(9, Service { length: 96 }.page(9)) fails :contradiction
  }
}

test "a reply from before the log grew can be refused, and asking again mends that" {
  var fetch = Fetch<Int>.new(Slice().reversed(), 10)
  expect fetch.wanted_page() == 0
  late = Service { length: 5 }.page(0)

  fetch.guess_length(12)
  expect fetch.wanted_page() == 1
  fetch.supply(1, Service { length: 12 }.page(1))

  expect fetch.wanted_page() == 0
  expect fetch.supply(0, late) fails :contradiction
  fetch.supply(0, Service { length: 12 }.page(0))
  expect take_ready(edit fetch) == numbers(0, 12).reversed()
}

test "a growing log's pages are all accepted, and give the selection at a length that it had" (
  seed: u64,
) {
  var rng = random.new(seed)
  (requests, page_size, first) = (random_chain(seed), each(1..=5), rng.below(40))

  // It stops growing in the end, since a fetch of all of it could otherwise go on forever.
  last = first + rng.below(40)
  var fetch = Fetch<Int>.new(combined(requests), page_size), length = first, output = List<Int>()
  while fetch.wanted_page() is some(page) {
    length = min(length + rng.below(2 * page_size), last)
    if rng.below(4) == 0 { fetch.guess_length(length + rng.below(3) - 1) }
    fetch.supply(page, Service { length, page_size }.page(page))
    output += take_ready(edit fetch)
  }

  expect any between in first..=length { picked_in_turn(requests, between) == output }
}

test "replies from any time in a log's growth give the selection at a length that it had" (
  seed: u64,
) {
  var rng = random.new(seed)
  (requests, page_size, first) = (random_chain(seed), each(1..=5), rng.below(40))
  last = first + rng.below(40)
  var fetch = Fetch<Int>.new(combined(requests), page_size)
  while fetch.wanted_page() is some(page) {
    earlier = Service { length: first + rng.below(last - first + 1), page_size }
    fetch.supply(page, earlier.page(page)) catch :contradiction {
      fetch.supply(page, Service { length: last, page_size }.page(page))
    }
  }

  output = take_ready(edit fetch)
  expect any between in first..=last { picked_in_turn(requests, between) == output }
}

test "an item that's put in front makes another come twice, unnoticed" {
  var list: List<Int> = [7, 6, 5, 4, 3, 2, 1], fetch = Fetch<Int>.new(Slice().first(6), 3)
  expect fetch.wanted_page() == 0
  fetch.supply(0, list[..3])
  list.insert(0, 8)

  expect fetch.wanted_page() == 1
  fetch.supply(1, list[3..6])
  expect take_ready(edit fetch) == [7, 6, 5, 5, 4, 3] and fetch.wanted_page() is none
}
