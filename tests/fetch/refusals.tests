// Which replies and lengths a fetch refuses, when they're wrong, late, repeated or out of order,
// and which wrong ones it can't notice.

import random
import slices { Fetch, PageSize, Refusal, Slice }
import ../model { Request, combined, numbers, picked_in_turn, random_chain }
import ./service { Service, refusal_of_length, refusal_of_page, take_ready }

test "the four refusals can be told apart, and the caller can try again" {
  var fetch = Fetch<Int>.new(Slice(), 10)
  expect fetch.wanted_page() == 0
  expect fetch.supply(1, numbers(10, 20)) fails :wrong_page
  expect fetch.supply(0, numbers(0, 11)) fails :too_long
  fetch.supply(0, numbers(0, 10))

  expect fetch.tell_length(9) fails :contradiction
  fetch.tell_length(25)
  fetch.tell_length(25)
  expect fetch.tell_length(26) fails :contradiction

  expect fetch.supply(1, numbers(10, 14)) fails :contradiction
  expect fetch.wanted_page() == 1
  fetch.supply(1, numbers(10, 20))
  expect fetch.wanted_page() == 2
  fetch.supply(2, numbers(20, 25))
  expect take_ready(edit fetch) == numbers(0, 25)

  expect fetch.supply(each(-1, 2, 3), numbers(0, each(0, 5, 11))) fails :done
  expect fetch.tell_length(24) fails :contradiction
  fetch.tell_length(25)
  expect fetch.wanted_page() is none and fetch.next() is none
}

test "each refusal has its own text" {
  expect "{Refusal.done}" == "the fetch is done"
  expect "{Refusal.wrong_page}" == "the fetch is waiting for another page"
  expect "{Refusal.too_long}" == "the page has too many items"
  expect "{Refusal.contradiction}" == "no list could give this along with what was already accepted"
}

test "a false length goes unnoticed if no page that's asked for contradicts it" {
  var fetch = Fetch<Int>.new(Slice().last(3), 10)
  fetch.tell_length(30)
  expect fetch.wanted_page() == 2
  fetch.supply(2, Service { length: 95 }.page(2))
  expect take_ready(edit fetch) == [27, 28, 29] and fetch.wanted_page() is none
}

test "a service that caps its pages seems to have a short list, unless the length was told" {
  capped = Service { length: 1000, page_size: 100 }
  var fetch = Fetch<Int>.new(Slice(), 500)
  fetch.supply(0, capped.page(0))
  expect take_ready(edit fetch) == numbers(0, 100) and fetch.wanted_page() is none

  var told = Fetch<Int>.new(Slice(), 500)
  told.tell_length(1000)
  expect told.supply(0, capped.page(0)) fails :contradiction
}

// Supplies each page that's asked for, and returns all the items that haven't been taken.
fn Service.finish(self, edit fetch: Fetch<Int>) -> List<Int> {
  while fetch.wanted_page() is some(page) { expect @deliver(edit fetch, page) is none }
  take_ready(edit fetch)
}

test "a late reply isn't taken for the page that was named since" {
  service = Service { length: 100 }
  var fetch = Fetch<Int>.new(Slice().last(3), 10)
  expect fetch.wanted_page() == 0
  fetch.tell_length(100)
  expect fetch.wanted_page() == 9

  expect service.deliver(edit fetch, 0) == :wrong_page
  expect service.deliver(edit fetch, 9) is none
  expect take_ready(edit fetch) == [97, 98, 99] and fetch.wanted_page() is none
}

test "a late reply isn't taken for the page that a guess named" {
  service = Service { length: 95 }
  var fetch = Fetch<Int>.new(Slice().last(3), 10)
  expect fetch.wanted_page() == 0
  fetch.guess_length(95)
  expect fetch.wanted_page() == 9

  expect service.deliver(edit fetch, 0) == :wrong_page and fetch.held_count() == 0
  expect service.deliver(edit fetch, 9) is none
  expect take_ready(edit fetch) == [92, 93, 94]
}

test "a fetch waits for the page that it named, though a length makes it need another" {
  service = Service { length: 100 }
  var fetch = Fetch<Int>.new(Slice().last(3), 10)
  expect fetch.wanted_page() == 0
  fetch.tell_length(100)

  expect service.deliver(edit fetch, 9) == :wrong_page
  expect service.deliver(edit fetch, 0) is none
  expect fetch.wanted_page() == 9
  expect service.finish(edit fetch) == [97, 98, 99]
}

test "if a length leaves nothing to fetch, it waits for that page until it's asked again" {
  service = Service { length: 0 }
  var fetch = Fetch<Int>.new(Slice().last(3), 10)
  expect fetch.wanted_page() == 0
  fetch.tell_length(0)
  expect service.deliver(edit fetch, 1) == :wrong_page

  if each(false, true) {
    expect fetch.wanted_page() is none
  } else {
    expect service.deliver(edit fetch, 0) is none
  }

  expect service.deliver(edit fetch, each(0, 1)) == :done
}

test "a fetch that has named no page waits for the one that it would name" {
  service = Service { length: 47 }
  var fetch = Fetch<Int>.new(Slice().last(3), 10)
  expect service.deliver(edit fetch, 4) == :wrong_page
  expect fetch.supply(each(-1, Int.min_value(), Int.max_value()), []) fails :wrong_page
  expect fetch.supply(1, List.filled(11, 0)) fails :wrong_page
  expect fetch.supply(0, List.filled(11, 0)) fails :too_long
  expect service.deliver(edit fetch, 0) is none

  for page in [2, 6, 4] {
    expect fetch.wanted_page() == page
    expect service.deliver(edit fetch, page) is none
  }

  expect take_ready(edit fetch) == [44, 45, 46]
}

test "refusing a page doesn't name one" {
  service = Service { length: 47 }
  var fetch = Fetch<Int>.new(Slice().last(3), 10)
  expect service.deliver(edit fetch, 4) == :wrong_page
  fetch.guess_length(47)
  expect service.deliver(edit fetch, 4) is none
}

test "a repeated reply isn't taken for the next page" {
  service = Service { length: 8, page_size: 3 }
  var fetch = Fetch<Int>.new(Slice(), 3)
  expect fetch.wanted_page() == 0
  expect service.deliver(edit fetch, 0) is none

  expect service.deliver(edit fetch, 0) == :wrong_page
  expect fetch.wanted_page() == 1
  expect service.deliver(edit fetch, 0) == :wrong_page

  for page in [1, 2] { expect service.deliver(edit fetch, page) is none }
  expect take_ready(edit fetch) == [0, 1, 2, 3, 4, 5, 6, 7]
  expect service.deliver(edit fetch, 2) == :done
}

test "true replies give just the selection, however late, often or out of order" (seed: u64) {
  var rng = random.new(seed)
  (requests, service) =
    (random_chain(seed), Service { length: rng.below(50), page_size: each(1..=5) })
  picked = picked_in_turn(requests, service.length)

  // A page that has been asked for can come at any time after that, and any number of times.
  var fetch = Fetch<Int>.new(combined(requests), service.page_size)
  var requested = List<Int>(), output = List<Int>()
  for _ in 0..rng.below(100) {
    match rng.below(20) {
      0 => fetch.tell_length(service.length)
      1..=2 => fetch.guess_length(rng.below(60))
      3..=8 => if fetch.wanted_page() is some(page) { requested.push(page) }
      9..=10 => _ = service.deliver(edit fetch, rng.below(20))
      else => if rng.choice(requested.last_items(4)) is some(page) {
        _ = service.deliver(edit fetch, page)
      }
    }

    output += take_ready(edit fetch)
    expect picked.starts_with(output)
  }

  expect output + service.finish(edit fetch) == picked
}

// No reply speaks of an item past this, so the model's last length stands for all the longer ones.
const reach = 60

// The model lists the lengths that the accepted replies leave possible.
test "a reply is refused just if no list fits it, and then changes nothing" (seed: u64) {
  var rng = random.new(seed)
  (requests, page_size) = (random_chain(seed), each(1..=5))

  // The twin gets only the replies that are accepted.
  var fetch = Fetch<Int>.new(combined(requests), page_size)
  var twin = Fetch<Int>.new(combined(requests), page_size)
  var lengths = numbers(0, reach + 2), output = List<Int>()
  for _ in 0..60 {
    wanted = fetch.wanted_page()
    expect wanted == twin.wanted_page()
    if rng.below(8) == 0 {
      told = rng.below(reach + 2) - 1
      refusal = refusal_of_length(edit fetch, told)
      expect refusal == if lengths.has(told) { none } else { :contradiction }
      if refusal is none {
        twin.tell_length(told)
        lengths = [told]
      }
    } else if wanted is some(page) {
      drawn = if rng.below(3) == 0 { rng.below(page_size + 2) } else { page_size }
      items = numbers(page * page_size, page * page_size + drawn).filter(item => item < reach)
      fitting = lengths.filter(length => Service { length, page_size }.page(page) == items)
      other = page + rng.below(7) - 3
      if other != page { expect fetch.supply(other, items) fails :wrong_page }

      refusal = refusal_of_page(edit fetch, page, items)
      if fitting.is_empty() {
        expect refusal == if items.size > page_size { :too_long } else { :contradiction }
      } else {
        expect refusal is none
        twin.supply(page, items)
        lengths = fitting
      }
    } else {
      expect fetch.supply(rng.below(9) - 1, List.filled(rng.below(page_size + 2), 0)) fails :done
      expect lengths.all(length => picked_in_turn(requests, length) == output)
    }

    ready = take_ready(edit fetch)
    expect ready == take_ready(edit twin) and fetch.held_count() == twin.held_count()
    output += ready
    expect lengths.all(length => picked_in_turn(requests, length).starts_with(output))
  }
}

type Call = ask | supply(u8) | supply_full | supply_page(Int, u8) | tell(Int) | guess(Int)

test "no replies make a fetch panic" (
  requests: List<Request>,
  page_size: PageSize,
  calls: List<Call>,
) {
  var fetch = Fetch<Int>.new(combined(requests), page_size), named: Int? = none, supplied = 0
  for call in calls {
    (page, count) = match call {
      :ask => {
        named = fetch.wanted_page()
        if named is some(number) { expect number.checked_mul(page_size) is not none }
        continue
      }
      :tell(length) => {
        _ = refusal_of_length(edit fetch, length)
        continue
      }
      :guess(length) => {
        fetch.guess_length(length)
        continue
      }
      :supply(size) => (named else fetch.wanted_page() else 0, Int(size))
      :supply_full => (named else fetch.wanted_page() else 0, min(page_size, 1000))
      :supply_page(number, size) => (number, Int(size))
    }

    if refusal_of_page(edit fetch, page, List.filled(count, 0)) is none {
      named = none
      supplied += count
    }
  }

  expect fetch.held_count() + take_ready(edit fetch).size <= supplied
}
