import slices { Fetch, Refusal, Slice }
import ./model { numbers }
import ./service { Outcome, Service, take_ready }

test "told the length at the start, each page's picked items are ready at once" {
  service = Service { length: 95 }
  var fetch = Fetch<Int>.new(Slice(step: -30), 10)
  fetch.tell_length(95)
  for (page, item) in [(9, 94), (6, 64), (3, 34), (0, 4)] {
    expect fetch.wanted_page() == page
    fetch.supply(page, service.page(page))
    expect fetch.held_count() == 0 and take_ready(edit fetch) == [item]
  }

  expect fetch.wanted_page() is none
}

test "with no hold-back it skips pages, and stops at the first short one" {
  short = Service { length: 72 }.fetch(Slice(step: 25))
  expect short == Outcome { pages: [0, 2, 5, 7], items: [0, 25, 50] }

  full = Service { length: 80 }.fetch(Slice(step: 25))
  expect full == Outcome { pages: [0, 2, 5, 7, 10], items: [0, 25, 50, 75] }
}

test "with no hold-back it stops after the last page that it picks from" {
  service = Service { length: 1_000_000, page_size: 100 }
  expect service.fetch(Slice().drop_first(500_000).first(10))
    == Outcome { pages: [5000], items: numbers(500_000, 500_010) }
  expect service.fetch(Slice().first(0)) == Outcome {}
}

test "a slice that settles asks for no page past that length" {
  slice = Slice().first(25).reversed()
  long = Service { length: 1000 }.fetch(slice)
  expect long.pages.sorted() == [0, 1, 2] and long.items == numbers(0, 25).reversed()

  short = Service { length: 12 }.fetch(slice)
  expect short.pages.all(page => page <= 2) and short.items == numbers(0, 12).reversed()
}

test "the last three of a million take few pages" {
  outcome = Service { length: 1_000_000, page_size: 100 }.fetch(Slice().last(3))
  expect outcome.items == [999_997, 999_998, 999_999] and outcome.pages.size <= 31
}

test "a million are reversed in little room" {
  outcome = Service { length: 1_000_000, page_size: 100 }.fetch(Slice().reversed())
  expect outcome.items == numbers(0, 1_000_000).reversed()
  expect outcome.pages.size <= 10_030 and outcome.most_held <= 3000
}

test "an empty list takes at most two pages" {
  outcome = Service { length: 0, page_size: 100 }.fetch(each(Slice().last(3), Slice().reversed()))
  expect outcome.items == [] and outcome.pages.size <= 2
}

test "an item that turns out to be among the last three is never ready" {
  slice = Slice().drop_last(3).step_by(10)
  expect Service { length: 23 }.fetch(slice).items == [0, 10]
  expect Service { length: 24 }.fetch(slice).items == [0, 10, 20]
}

test "a length that comes after the first page ends the search" {
  outcome = Service { length: 95 }.fetch(Slice().last(7), tells_after: 1)
  expect outcome.pages == [0, 8, 9] and outcome.items == numbers(88, 95)
}

test "a reply's length can be told before its page is supplied" {
  service = Service { length: each(0, 4, 10, 25) }
  var fetch = Fetch<Int>.new(Slice().reversed(), 10), pages = List<Int>()
  while fetch.wanted_page() is some(page) {
    fetch.tell_length(service.length)
    fetch.supply(page, service.page(page))
    pages.push(page)
  }

  expect take_ready(edit fetch) == numbers(0, service.length).reversed()
  if service.length == 25 { expect pages == [0, 2, 1] } else { expect pages == [0] }
}

test "asking again after telling the length gives up the page that was asked for" {
  var fetch = Fetch<Int>.new(Slice().last(1), 10)
  expect fetch.wanted_page() == 0
  fetch.tell_length(95)
  expect fetch.wanted_page() == 9
  fetch.supply(9, numbers(90, 95))
  expect take_ready(edit fetch) == [94] and fetch.wanted_page() is none
}

test "the four refusals can be told apart, and the caller can try again" {
  var fetch = Fetch<Int>.new(Slice(), 10)
  expect fetch.wanted_page() == 0
  expect fetch.supply(1, numbers(10, 20)) fails :wrong_page
  expect fetch.supply(0, numbers(0, 11)) fails :too_long
  fetch.supply(0, numbers(0, 10))

  expect fetch.tell_length(9) fails :contradiction
  fetch.tell_length(25)
  fetch.tell_length(25)
  expect fetch.tell_length(26) fails :contradiction

  expect fetch.supply(1, numbers(10, 14)) fails :contradiction
  expect fetch.wanted_page() == 1
  fetch.supply(1, numbers(10, 20))
  expect fetch.wanted_page() == 2
  fetch.supply(2, numbers(20, 25))
  expect take_ready(edit fetch) == numbers(0, 25)

  expect fetch.supply(each(-1, 2, 3), numbers(0, each(0, 5, 11))) fails :done
  expect fetch.tell_length(24) fails :contradiction
  fetch.tell_length(25)
  expect fetch.wanted_page() is none and fetch.next() is none
}

test "each refusal has its own text" {
  expect "{Refusal.done}" == "the fetch is done"
  expect "{Refusal.wrong_page}" == "the fetch is waiting for another page"
  expect "{Refusal.too_long}" == "the page has too many items"
  expect "{Refusal.contradiction}" == "no list could give this along with what was already accepted"
}

test "a false length goes unnoticed if no page that's asked for contradicts it" {
  var fetch = Fetch<Int>.new(Slice().last(3), 10)
  fetch.tell_length(30)
  expect fetch.wanted_page() == 2
  fetch.supply(2, Service { length: 95 }.page(2))
  expect take_ready(edit fetch) == [27, 28, 29] and fetch.wanted_page() is none
}

test "a service that caps its pages seems to have a short list, unless the length was told" {
  capped = Service { length: 1000, page_size: 100 }
  var fetch = Fetch<Int>.new(Slice(), 500)
  fetch.supply(0, capped.page(0))
  expect take_ready(edit fetch) == numbers(0, 100) and fetch.wanted_page() is none

  var told = Fetch<Int>.new(Slice(), 500)
  told.tell_length(1000)
  expect told.supply(0, capped.page(0)) fails :contradiction
}

test "the longest lists work" {
  length = Int.max_value() - each(0..12)
  service = Service { length, page_size: each(1, 2, 7, 10) }
  told = each(none, 0, 1)
  expect service.fetch(Slice().last(3), told).items == numbers(length - 3, length)
  expect service.fetch(Slice(step: -(1 << 62)), told).items == [length - 1, length - 1 - (1 << 62)]
  expect service.fetch(Slice(length - 2), told).items == [length - 2, length - 1]
}

test "the largest pages work" {
  service = Service { length: 3, page_size: each(1 << 62, Int.max_value()) }
  expect service.fetch(Slice().reversed()).items == [2, 1, 0]
}
