// Laws about several calls, stated on real lists. This file is only here for its proofs.

import ./core/numbers { Whole, as_whole }
import ./core/pages { count_on_page }
import ./core/positions { longest_input }
import ./slices { Fetch, Length, PageSize, Reader, Slice, Step }

// Combining any number of slices and picking once gives what picking with each in turn does.
pub fn combined_and_in_turn(steps: [Slice], items: [Int]) -> (List<Int>, List<Int>) {
  claim result.0 == result.1

  var combined = Slice.between(:front(0), :back(0)), in_turn = copy items
  for step in steps {
    invariant in_turn.size == combined.count_at(items.size)
    invariant every index, item in in_turn {
      item == items[combined.position_at(items.size, index)]
    }

    combined = combined.then(step)
    in_turn = step.pick(in_turn)
  }

  (combined.pick(items), in_turn)
}

// One pass gives the whole selection, in the room that `hold_back` asks for, whether or not the
// caller stops as soon as the reader has enough. Returns the output, and the most items that were
// held.
pub fn read_in_one_pass(slice: Slice, items: [Int], stops_early: Bool) -> (List<Int>, Size) {
  claim never panics except ["deep recursion"]
  claim terminates
  claim slice.selects(result.0, items)
  claim if slice.hold_back() is :at_most(room) { result.1 <= room }

  var reader = Reader<Int>.new(slice), output = List<Int>(), most_held = 0
  for pushed, item in items {
    invariant reader.applied_slice() == slice and reader.input() == items[..pushed]
    invariant reader.handed_on() == output
    invariant if slice.hold_back() is :at_most(room) { most_held <= room }

    if stops_early and reader.has_enough() { break }
    reader.push(item)
    while reader.next() is some(ready) {
      decreases pushed + 1 - output.size
      invariant reader.applied_slice() == slice and reader.input() == items[..=pushed]
      invariant reader.handed_on() == output

      output.push(ready)
    }

    most_held = max(most_held, reader.held_count())
  }

  spec seen = reader.input().size
  prove slice.picks_alike(as_whole(items.size), seen)
  prove every index in 0..slice.count_at(seen) {
    0 <= slice.position_at(as_whole(seen), index) < seen
  }

  (output + reader.finish(), most_held)
}

// A fetch that's given the pages that it asks for comes to an end, refuses nothing, and gives the
// whole selection. The length is told before asking in the rounds `told_before`, and between asking
// and supplying in the rounds `told_between`. Each round may have a guess at both of those moments
// too. Returns the output, and the pages that were asked for.
pub fn fetch_in_pages(
  slice: Slice,
  items: [Int],
  page_size: PageSize,
  told_before: [Int],
  told_between: [Int],
  guessed_before: [Int?],
  guessed_between: [Int?],
) -> (List<Int>, List<Int>) {
  claim never panics except ["deep recursion"]
  claim terminates
  claim succeeds and slice.selects(result.0, items) and result.1.all_distinct(page => page)

  var fetch = Fetch<Int>.new(slice, page_size), output = List<Int>(), asked = List<Int>()
  loop {
    decreases longest_input - asked.size
    invariant is_fetching(fetch, slice, items, page_size) and has_given(fetch, output, items)
    invariant asked.all_distinct(page => page) and every page in asked {
      0 <= page < longest_input and fetch.accepted_pages().has(page)
    }

    if told_before.has(asked.size) { fetch.tell_length(items.size) }
    if guessed_before.get(asked.size) is some(some(guess)) { fetch.guess_length(guess) }
    wanted = fetch.wanted_page()
    while fetch.next() is some(ready) {
      decreases items.size - output.size

      output.push(ready)
    }

    page = wanted else return (output, asked)
    if told_between.has(asked.size) { fetch.tell_length(items.size) }
    if guessed_between.get(asked.size) is some(some(guess)) { fetch.guess_length(guess) }
    fetch.supply(page, page_of(items, page, page_size))
    asked.push(page)

    // It ends because it runs out of pages, and not because a list can't grow any longer.
    proof pigeonhole_in_range(asked, number => number, 0, longest_input)
  }
}

// Something that a caller does. `:reply(page)` hands over what the list really has on that page.
pub type Call = ask | reply(Int) | tell | guess(Int) | next

// True replies never give a wrong item, however late, often or out of order they come, and whatever
// else is called in between. Returns the output, and whether the fetch is done.
pub fn fetch_in_any_order(
  slice: Slice,
  items: [Int],
  page_size: PageSize,
  calls: [Call],
) -> (List<Int>, Bool) {
  claim never panics except ["deep recursion"]
  claim terminates
  claim succeeds and begins_selection(result.0, slice, items)
  claim if succeeds and result.1 { slice.selects(result.0, items) }

  var fetch = Fetch<Int>.new(slice, page_size), output = List<Int>()
  for call in calls {
    invariant is_fetching(fetch, slice, items, page_size) and has_given(fetch, output, items)
    invariant output.size <= slice.count_at(items.size)

    match call {
      :ask => _ = fetch.wanted_page()
      :reply(page) => fetch.supply(page, page_of(items, page, page_size)) catch _ {}
      :tell => fetch.tell_length(items.size)
      :guess(length) => fetch.guess_length(length)
      :next => if fetch.next() is some(ready) { output.push(ready) }
    }
  }

  is_done = fetch.wanted_page() is none
  while fetch.next() is some(ready) {
    decreases items.size - output.size
    invariant is_fetching(fetch, slice, items, page_size) and has_given(fetch, output, items)

    output.push(ready)
  }

  (output, is_done)
}

// One request to a log, which grows by `growth` items before the page is read. There may be a guess
// before asking, and another between asking and supplying.
pub data Round { growth: Size, guess_before: Int?, guess_between: Int? }

// If a log only grows at the back and its length is never told, no page that's asked for is
// refused, and a finished fetch gives the selection at some length from the log's first to its
// last. The log is the start of `items`. Returns the output and that last length, or none if the
// rounds run out first.
pub fn fetch_while_growing(
  slice: Slice,
  items: [Int],
  page_size: PageSize,
  first_length: Size,
  rounds: [Round],
) -> (List<Int>, Size)? {
  proved require first_length <= items.size
  claim never panics except ["deep recursion"]
  claim succeeds
  claim if succeeds and result is some((output, last_length)) {
    any length in first_length..=last_length { slice.selects(output, items[..length]) }
  }

  var fetch = Fetch<Int>.new(slice, page_size), output = List<Int>(), length = first_length
  for round in rounds {
    invariant first_length <= length <= items.size
    invariant is_following(fetch, slice, items, page_size, first_length, length)
    invariant has_given_at_any_length(fetch, output, items)

    if round.guess_before is some(guess) { fetch.guess_length(guess) }
    wanted = fetch.wanted_page()
    while fetch.next() is some(ready) { output.push(ready) }

    page = wanted else {
      // The length that it goes by is the log's, unless it saw the log end sooner.
      prove slice.selects(output, items[..min(length, fetch.longest_allowed())])
      return (output, length)
    }

    if round.guess_between is some(guess) { fetch.guess_length(guess) }
    length = min(length + round.growth, items.size)

    // If the log has grown past the end that the fetch saw, this page was full before and after.
    spec seen = min(length, fetch.longest_allowed())
    prove fetch.allows(seen)
    prove count_on_page(page, page_size, seen) == count_on_page(page, page_size, length)
    fetch.supply(page, page_of(items[..length], page, page_size))
  }

  none
}

// Whatever a fetch has accepted so far, one more page settles a guess that isn't ignored, or two if
// it's a multiple of the page size. A right guess then leaves nothing to search for.
pub fn settle_guess(edit fetch: Fetch<Int>, items: [Int], page_size: PageSize, guess: Int) {
  proved require fetch.page_size() == page_size and fetch.allows(items.size)
  proved require not fetch.ignores_guess(guess)
  claim never panics except ["deep recursion"]
  claim terminates
  claim succeeds and fetch.allows(items.size) and fetch.open_guess() is none
  claim if guess == items.size { fetch.knows_length() and not fetch.is_searching() }

  fetch.guess_length(guess)
  if fetch.wanted_page() is some(page) { fetch.supply(page, page_of(items, page, page_size)) }
  if guess % page_size == 0 and fetch.wanted_page() is some(page) {
    fetch.supply(page, page_of(items, page, page_size))
  }
}

fn page_of(items: [Int], page: Int, page_size: PageSize) -> [Int] {
  claim if page >= 0 { result.size == count_on_page(page, page_size, items.size) }

  if page < 0 { return [] }
  items[Int(min(i128(page) * page_size, items.size))..].first_items(page_size)
}

spec fn begins_selection(output: [Int], slice: Slice, items: [Int]) -> Bool {
  output.size <= slice.count_at(items.size) and every index in 0..output.size {
    output.get(index) == items.get(slice.position_at(items.size, index))
  }
}

// All that the fetch has accepted is true of `items`.
spec fn is_fetching(fetch: Fetch<Int>, slice: Slice, items: [Int], page_size: Int) -> Bool {
  fetch.applied_slice() == slice
    and fetch.page_size() == page_size
    and fetch.allows(items.size)
    and has_true_items(fetch, items)
}

spec fn has_true_items(fetch: Fetch<Int>, items: [Int]) -> Bool {
  every position: Int {
    not fetch.supplied().has(position) or fetch.supplied().get(position) == items.get(position)
  }
}

// `output` is all that it has handed on, and is how the selection begins.
spec fn has_given(fetch: Fetch<Int>, output: [Int], items: [Int]) -> Bool {
  output.size == fetch.handed_count() and every index in 0..output.size {
    output.get(index) == items.get(fetch.applied_slice().position_at(items.size, index))
  }
}

// The accepted pages fit the log as it is now, or as it was at some time since its first length. In
// that case, the fetch saw it end in an accepted page or between two pages, so all the pages that
// it can still ask for were already full.
spec fn is_following(
  fetch: Fetch<Int>,
  slice: Slice,
  items: [Int],
  page_size: PageSize,
  first_length: Int,
  length: Int,
) -> Bool {
  end = fetch.longest_allowed()
  fetch.applied_slice() == slice
    and fetch.page_size() == page_size
    and first_length <= end
    and fetch.allows(min(length, end))
    and (end >= items.size or end % page_size == 0 or fetch.accepted_pages().has(end / page_size))
    and has_true_items(fetch, items)
}

spec fn has_given_at_any_length(fetch: Fetch<Int>, output: [Int], items: [Int]) -> Bool {
  output.size == fetch.handed_count() and every length: Length {
    not fetch.allows(length) or every index in 0..output.size {
      position = fetch.applied_slice().position_at(length, index)
      0 <= position < length and output.get(index) == items.get(position)
    }
  }
}

// Past the length at which it settles, a slice always resolves to the same positions.
pub proof fn settled_positions_stay(slice: Slice, length: Length) {
  claim if slice.settles_at() is some(from) and length >= from {
    slice.resolve(length).list() == slice.resolve(from).list()
  }
}

// Each named step comes to an answer, whatever slice it's given.
pub fn each_named_step(slice: Slice, count: Length, step: Step) -> List<Slice> {
  claim never panics except ["deep recursion"]
  claim terminates

  [
    slice.first(count),
    slice.last(count),
    slice.drop_first(count),
    slice.drop_last(count),
    slice.step_by(step),
    slice.reversed(),
  ]
}

// The named steps keep what their names say. That goes for lengths that are too long for an Int
// too, since independence of length rests on those.
pub proof fn named_steps(slice: Slice, count: Length, n: Whole) {
  require n.value >= 0

  spec length = n.value
  spec size = slice.count_at(length)
  spec cut = min(count, size)

  claim keeps(slice.first(count), slice, length, 0, cut)
  claim keeps(slice.last(count), slice, length, size - cut, size)
  claim keeps(slice.drop_first(count), slice, length, cut, size)
  claim keeps(slice.drop_last(count), slice, length, 0, size - cut)
}

// Stepping starts at the first item, or at the last if it goes backward, and doesn't stop early.
pub proof fn stepping(slice: Slice, step: Step, n: Whole) {
  require n.value >= 0

  spec length = n.value
  spec size = slice.count_at(length)
  spec start = if step > 0 { 0 } else { size - 1 }
  spec stepped = slice.step_by(step)

  claim every index in 0..stepped.count_at(length) {
    0 <= start + index * step < size
      and stepped.position_at(length, index) == slice.position_at(length, start + index * step)
  }

  claim not (0 <= start + stepped.count_at(length) * step < size)
}

// At this length, `narrowed` picks the items `from..end` of those that `whole` picks.
spec fn keeps(narrowed: Slice, whole: Slice, length: Int, from: Int, end: Int) -> Bool {
  narrowed.count_at(length) == end - from and every index in 0..end - from {
    narrowed.position_at(length, index) == whole.position_at(length, from + index)
  }
}
