// Replies that are true, but come late, twice or out of order.

import random
import slices { Fetch, Refusal, Slice }
import ./model { combined, picked_in_turn, random_chain }
import ./service { Service, take_ready }

// Hands over what the list has on this page, whether or not the fetch is waiting for it.
fn Service.deliver(self, edit fetch: Fetch<Int>, page: Int) -> Refusal? {
  fetch.supply(@page(page)) catch refusal { return refusal }
  none
}

// Supplies each page that's asked for, and returns all the items that haven't been taken.
fn Service.finish(self, edit fetch: Fetch<Int>) -> List<Int> {
  while fetch.wanted_page() is some(page) { expect @deliver(edit fetch, page) is none }
  take_ready(edit fetch)
}

test "a late reply isn't taken for the page that was named since" {
  service = Service { length: 100 }
  var fetch = Fetch<Int>.new(Slice().last(3), 10)
  expect fetch.wanted_page() == 0
  fetch.tell_length(100)
  expect fetch.wanted_page() == 9

  _ = service.deliver(edit fetch, 0)
  expect service.finish(edit fetch) == [97, 98, 99]
}

test "a repeated reply isn't taken for the next page" {
  service = Service { length: 8, page_size: 3 }
  var fetch = Fetch<Int>.new(Slice(), 3)
  expect fetch.wanted_page() == 0
  expect service.deliver(edit fetch, 0) is none

  _ = service.deliver(edit fetch, 0)
  expect service.finish(edit fetch) == [0, 1, 2, 3, 4, 5, 6, 7]
}

test "true replies give just the selection, however late, often or out of order" (seed: u64) {
  var rng = random.new(seed)
  (requests, service) =
    (random_chain(seed), Service { length: rng.below(50), page_size: each(1..=5) })
  picked = picked_in_turn(requests, service.length)

  // A page that has been asked for can come at any time after that, and any number of times.
  var fetch = Fetch<Int>.new(combined(requests), service.page_size)
  var requested = List<Int>(), output = List<Int>()
  for _ in 0..rng.below(100) {
    match rng.below(20) {
      0 => fetch.tell_length(service.length)
      1..=2 => fetch.guess_length(rng.below(60))
      3..=8 => if fetch.wanted_page() is some(page) { requested.push(page) }
      9..=10 => _ = service.deliver(edit fetch, rng.below(20))
      else => if rng.choice(requested.last_items(4)) is some(page) {
        _ = service.deliver(edit fetch, page)
      }
    }

    output += take_ready(edit fetch)
    expect picked.starts_with(output)
  }

  expect output + service.finish(edit fetch) == picked
}
