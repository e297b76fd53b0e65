// Replies that are true, but come late, twice or out of order.

import slices { Fetch, Refusal, Slice }
import ./service { Service, take_ready }

// Hands over what the list has on this page, whether or not the fetch is waiting for it.
fn Service.deliver(self, edit fetch: Fetch<Int>, page: Int) -> Refusal? {
  fetch.supply(@page(page)) catch refusal { return refusal }
  none
}

// Supplies each page that's asked for, and returns all the items that haven't been taken.
fn Service.finish(self, edit fetch: Fetch<Int>) -> List<Int> {
  while fetch.wanted_page() is some(page) { expect @deliver(edit fetch, page) is none }
  take_ready(edit fetch)
}

test "a late reply isn't taken for the page that was named since" {
  service = Service { length: 100 }
  var fetch = Fetch<Int>.new(Slice().last(3), 10)
  expect fetch.wanted_page() == 0
  fetch.tell_length(100)
  expect fetch.wanted_page() == 9

  _ = service.deliver(edit fetch, 0)
  expect service.finish(edit fetch) == [97, 98, 99]
}

test "a repeated reply isn't taken for the next page" {
  service = Service { length: 8, page_size: 3 }
  var fetch = Fetch<Int>.new(Slice(), 3)
  expect fetch.wanted_page() == 0
  expect service.deliver(edit fetch, 0) is none

  _ = service.deliver(edit fetch, 0)
  expect service.finish(edit fetch) == [0, 1, 2, 3, 4, 5, 6, 7]
}
