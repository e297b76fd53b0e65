// Gives a fetch right and wrong replies, beside a model that lists the lengths they leave possible.

import random
import slices { Fetch, PageSize }
import ./model { Request, combined, numbers, picked_in_turn, random_chain, takes_guesses }
import ./service { Service, refusal_of_length, refusal_of_page, take_ready }

// No reply speaks of an item past this, so the model's last length stands for all the longer ones.
const reach = 60

test "a reply is refused just if no list fits it, and then changes nothing" (seed: u64) {
  var rng = random.new(seed)
  (requests, page_size) = (random_chain(seed), each(1..=5))

  // The twin gets only the replies that are accepted.
  var fetch = Fetch<Int>.new(combined(requests), page_size)
  var twin = Fetch<Int>.new(combined(requests), page_size)
  var lengths = numbers(0, reach + 2), output = List<Int>()
  for _ in 0..60 {
    wanted = fetch.wanted_page()
    expect wanted == twin.wanted_page()
    if rng.below(8) == 0 {
      told = rng.below(reach + 2) - 1
      refusal = refusal_of_length(edit fetch, told)
      expect refusal == if lengths.has(told) { none } else { :contradiction }
      if refusal is none {
        twin.tell_length(told)
        lengths = [told]
      }
    } else if wanted is some(page) {
      drawn = if rng.below(3) == 0 { rng.below(page_size + 2) } else { page_size }
      items = numbers(page * page_size, page * page_size + drawn).filter(item => item < reach)
      fitting = lengths.filter(length => Service { length, page_size }.page(page) == items)
      other = page + rng.below(7) - 3
      if other != page { expect fetch.supply(other, items) fails :wrong_page }

      refusal = refusal_of_page(edit fetch, page, items)
      if fitting.is_empty() {
        expect refusal == if items.size > page_size { :too_long } else { :contradiction }
      } else {
        expect refusal is none
        twin.supply(page, items)
        lengths = fitting
      }
    } else {
      expect fetch.supply(rng.below(9) - 1, List.filled(rng.below(page_size + 2), 0)) fails :done
      expect lengths.all(length => picked_in_turn(requests, length) == output)
    }

    ready = take_ready(edit fetch)
    expect ready == take_ready(edit twin) and fetch.held_count() == twin.held_count()
    output += ready
    expect lengths.all(length => picked_in_turn(requests, length).starts_with(output))
  }
}

// What a caller knows of a fetch's search, kept by the rules for guesses as they're worded.
type Search {
  page_size: PageSize,
  lengths: List<Int>,
  accepted: List<Int> = [],
  guess: Int? = none,
}

fn Search.count_on(self, page: Int, length: Int) -> Size {
  Service { length, page_size: @page_size }.page(page).size
}

fn Search.accept(edit self, page: Int, count: Size) {
  @accepted.push(page)
  @lengths = @lengths.filter(length => @count_on(page, length) == count)
  if @guess is some(length) and (@count_on(page, length) != count or @lengths.size == 1) {
    @guess = none
  }
}

fn Search.guessed_page(self) -> Int? {
  page = ((try @guess) - 1) / @page_size
  if @accepted.has(page) { page + 1 } else { page }
}

test "a guess names the next page until it's forgotten, and an ignored one changes nothing" (
  seed: u64,
) {
  var rng = random.new(seed)
  (requests, page_size) = (random_chain(seed), each(1..=5))
  (slice, service) = (combined(requests), Service { length: rng.below(reach - 10), page_size })
  can_guess = takes_guesses(requests)

  // The twin gets only the guesses that aren't ignored, and none of the pages that are refused.
  var fetch = Fetch<Int>.new(slice, page_size), twin = Fetch<Int>.new(slice, page_size)
  var search = Search { page_size, lengths: numbers(0, reach + 10) }
  loop {
    wanted = fetch.wanted_page()
    expect wanted == twin.wanted_page()
    if search.guess is not none { expect wanted == search.guessed_page() }
    page = wanted else break

    for _ in 0..rng.below(3) {
      length = rng.below(reach + 2) - 2
      fetch.guess_length(length)
      if can_guess and length >= 1 and search.lengths.has(length) and search.lengths.size > 1 {
        twin.guess_length(length)
        search.guess = length
      }
    }

    if rng.below(4) == 0 {
      expect fetch.supply(page, List.filled(page_size + 1, 0)) fails :too_long
    }

    if rng.below(4) == 0 { expect fetch.tell_length(-1) fails :contradiction }
    fetch.supply(page, service.page(page))
    twin.supply(page, service.page(page))
    search.accept(page, service.page(page).size)
  }

  expect take_ready(edit fetch) == picked_in_turn(requests, service.length)
}

type Call = ask | supply(u8) | supply_full | supply_page(Int, u8) | tell(Int) | guess(Int)

test "no replies make a fetch panic" (
  requests: List<Request>,
  page_size: PageSize,
  calls: List<Call>,
) {
  var fetch = Fetch<Int>.new(combined(requests), page_size), named: Int? = none, supplied = 0
  for call in calls {
    (page, count) = match call {
      :ask => {
        named = fetch.wanted_page()
        if named is some(number) { expect number.checked_mul(page_size) is not none }
        continue
      }
      :tell(length) => {
        _ = refusal_of_length(edit fetch, length)
        continue
      }
      :guess(length) => {
        fetch.guess_length(length)
        continue
      }
      :supply(size) => (named else fetch.wanted_page() else 0, Int(size))
      :supply_full => (named else fetch.wanted_page() else 0, min(page_size, 1000))
      :supply_page(number, size) => (number, Int(size))
    }

    if refusal_of_page(edit fetch, page, List.filled(count, 0)) is none {
      named = none
      supplied += count
    }
  }

  expect fetch.held_count() + take_ready(edit fetch).size <= supplied
}
