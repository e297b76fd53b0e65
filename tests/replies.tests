// Gives a fetch right and wrong replies, beside a model that lists the lengths they leave possible.

import random
import slices { Fetch, PageSize, Refusal }
import ./model { Request, combined, picked_in_turn, random_chain }
import ./service { Service, take_ready }

fn refusal_of_page(edit fetch: Fetch<Int>, items: List<Int>) -> Refusal? {
  fetch.supply(items) catch refusal { return refusal }
  none
}

fn refusal_of_length(edit fetch: Fetch<Int>, length: Int) -> Refusal? {
  fetch.tell_length(length) catch refusal { return refusal }
  none
}

// No reply speaks of an item past this, so the model's last length stands for all the longer ones.
const reach = 60

test "a reply is refused just if no list fits it, and then changes nothing" (seed: u64) {
  var rng = random.new(seed)
  (requests, page_size) = (random_chain(seed), each(1..=5))

  // The twin gets only the replies that are accepted.
  var fetch = Fetch<Int>.new(combined(requests), page_size)
  var twin = Fetch<Int>.new(combined(requests), page_size)
  var lengths = List.filled_by(reach + 2, length => length), output = List<Int>()
  for _ in 0..60 {
    wanted = fetch.wanted_page()
    expect wanted == twin.wanted_page()
    if rng.below(8) == 0 {
      told = rng.below(reach + 2) - 1
      refusal = refusal_of_length(edit fetch, told)
      expect refusal == if lengths.has(told) { none } else { :contradiction }
      if refusal is none {
        twin.tell_length(told)
        lengths = [told]
      }
    } else if wanted is some(page) {
      drawn = if rng.below(3) == 0 { rng.below(page_size + 2) } else { page_size }
      items =
        List.filled_by(drawn, offset => page * page_size + offset).filter(item => item < reach)
      fitting = lengths.filter(length => Service { length, page_size }.page(page) == items)
      refusal = refusal_of_page(edit fetch, items)
      if fitting.is_empty() {
        expect refusal == if items.size > page_size { :too_long } else { :contradiction }
      } else {
        expect refusal is none
        twin.supply(items)
        lengths = fitting
      }
    } else {
      expect refusal_of_page(edit fetch, List.filled(rng.below(page_size + 2), 0)) == :done
      expect lengths.all(length => picked_in_turn(requests, length) == output)
    }

    ready = take_ready(edit fetch)
    expect ready == take_ready(edit twin) and fetch.held_count() == twin.held_count()
    output += ready
    expect lengths.all(length => picked_in_turn(requests, length).starts_with(output))
  }
}

type Call = ask | supply(u8) | supply_full | tell(Int)

test "no replies make a fetch panic" (
  requests: List<Request>,
  page_size: PageSize,
  calls: List<Call>,
) {
  var fetch = Fetch<Int>.new(combined(requests), page_size), supplied = 0
  for call in calls {
    count = match call {
      :ask => {
        if fetch.wanted_page() is some(page) { expect page.checked_mul(page_size) is not none }
        continue
      }
      :tell(length) => {
        _ = refusal_of_length(edit fetch, length)
        continue
      }
      :supply(size) => Int(size)
      :supply_full => min(page_size, 1000)
    }

    if refusal_of_page(edit fetch, List.filled(count, 0)) is none { supplied += count }
  }

  expect fetch.held_count() + take_ready(edit fetch).size <= supplied
}
