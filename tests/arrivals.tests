// Replies that are true, but come late, twice or out of order.

import random
import slices { Fetch, Slice }
import ./model { combined, picked_in_turn, random_chain }
import ./service { Service, take_ready }

// Supplies each page that's asked for, and returns all the items that haven't been taken.
fn Service.finish(self, edit fetch: Fetch<Int>) -> List<Int> {
  while fetch.wanted_page() is some(page) { expect @deliver(edit fetch, page) is none }
  take_ready(edit fetch)
}

test "a late reply isn't taken for the page that was named since" {
  service = Service { length: 100 }
  var fetch = Fetch<Int>.new(Slice().last(3), 10)
  expect fetch.wanted_page() == 0
  fetch.tell_length(100)
  expect fetch.wanted_page() == 9

  expect service.deliver(edit fetch, 0) == :wrong_page
  expect service.deliver(edit fetch, 9) is none
  expect take_ready(edit fetch) == [97, 98, 99] and fetch.wanted_page() is none
}

test "a late reply isn't taken for the page that a guess named" {
  service = Service { length: 95 }
  var fetch = Fetch<Int>.new(Slice().last(3), 10)
  expect fetch.wanted_page() == 0
  fetch.guess_length(95)
  expect fetch.wanted_page() == 9

  expect service.deliver(edit fetch, 0) == :wrong_page and fetch.held_count() == 0
  expect service.deliver(edit fetch, 9) is none
  expect take_ready(edit fetch) == [92, 93, 94]
}

test "a fetch waits for the page that it named, though a length makes it need another" {
  service = Service { length: 100 }
  var fetch = Fetch<Int>.new(Slice().last(3), 10)
  expect fetch.wanted_page() == 0
  fetch.tell_length(100)

  expect service.deliver(edit fetch, 9) == :wrong_page
  expect service.deliver(edit fetch, 0) is none
  expect fetch.wanted_page() == 9
  expect service.finish(edit fetch) == [97, 98, 99]
}

test "if a length leaves nothing to fetch, it waits for that page until it's asked again" {
  service = Service { length: 0 }
  var fetch = Fetch<Int>.new(Slice().last(3), 10)
  expect fetch.wanted_page() == 0
  fetch.tell_length(0)
  expect service.deliver(edit fetch, 1) == :wrong_page

  if each(false, true) {
    expect fetch.wanted_page() is none
  } else {
    expect service.deliver(edit fetch, 0) is none
  }

  expect service.deliver(edit fetch, each(0, 1)) == :done
}

test "a fetch that has named no page waits for the one that it would name" {
  service = Service { length: 47 }
  var fetch = Fetch<Int>.new(Slice().last(3), 10)
  expect service.deliver(edit fetch, 4) == :wrong_page
  expect fetch.supply(each(-1, Int.min_value(), Int.max_value()), []) fails :wrong_page
  expect fetch.supply(1, List.filled(11, 0)) fails :wrong_page
  expect fetch.supply(0, List.filled(11, 0)) fails :too_long
  expect service.deliver(edit fetch, 0) is none

  for page in [2, 6, 4] {
    expect fetch.wanted_page() == page
    expect service.deliver(edit fetch, page) is none
  }

  expect take_ready(edit fetch) == [44, 45, 46]
}

test "refusing a page doesn't name one" {
  service = Service { length: 47 }
  var fetch = Fetch<Int>.new(Slice().last(3), 10)
  expect service.deliver(edit fetch, 4) == :wrong_page
  fetch.guess_length(47)
  expect service.deliver(edit fetch, 4) is none
}

test "a repeated reply isn't taken for the next page" {
  service = Service { length: 8, page_size: 3 }
  var fetch = Fetch<Int>.new(Slice(), 3)
  expect fetch.wanted_page() == 0
  expect service.deliver(edit fetch, 0) is none

  expect service.deliver(edit fetch, 0) == :wrong_page
  expect fetch.wanted_page() == 1
  expect service.deliver(edit fetch, 0) == :wrong_page

  for page in [1, 2] { expect service.deliver(edit fetch, page) is none }
  expect take_ready(edit fetch) == [0, 1, 2, 3, 4, 5, 6, 7]
  expect service.deliver(edit fetch, 2) == :done
}

test "true replies give just the selection, however late, often or out of order" (seed: u64) {
  var rng = random.new(seed)
  (requests, service) =
    (random_chain(seed), Service { length: rng.below(50), page_size: each(1..=5) })
  picked = picked_in_turn(requests, service.length)

  // A page that has been asked for can come at any time after that, and any number of times.
  var fetch = Fetch<Int>.new(combined(requests), service.page_size)
  var requested = List<Int>(), output = List<Int>()
  for _ in 0..rng.below(100) {
    match rng.below(20) {
      0 => fetch.tell_length(service.length)
      1..=2 => fetch.guess_length(rng.below(60))
      3..=8 => if fetch.wanted_page() is some(page) { requested.push(page) }
      9..=10 => _ = service.deliver(edit fetch, rng.below(20))
      else => if rng.choice(requested.last_items(4)) is some(page) {
        _ = service.deliver(edit fetch, page)
      }
    }

    output += take_ready(edit fetch)
    expect picked.starts_with(output)
  }

  expect output + service.finish(edit fetch) == picked
}
