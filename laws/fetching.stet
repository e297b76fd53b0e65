// Laws about a whole fetch.

part of proved

// A fetch that's given the pages that it asks for comes to an end, refuses nothing, and gives the
// whole selection. The length is told before asking in the rounds `told_before`, and between asking
// and supplying in the rounds `told_between`. Each round may have a guess at both of those moments
// too. Returns the output, and the pages that were asked for.
pub fn fetch_in_pages(
  slice: Slice,
  items: [Int],
  page_size: PageSize,
  told_before: [Int],
  told_between: [Int],
  guessed_before: [Int?],
  guessed_between: [Int?],
) -> (List<Int>, List<Int>) {
  claim never panics except ["deep recursion"]
  claim terminates
  claim succeeds and slice.selects(result.0, items) and result.1.all_distinct(page => page)

  var fetch = Fetch<Int>.new(slice, page_size), output = List<Int>(), asked = List<Int>()
  loop {
    decreases longest_input - asked.size
    invariant is_fetching(fetch, slice, items, page_size) and has_given(fetch, output, items)
    invariant asked.all_distinct(page => page) and every page in asked {
      0 <= page < longest_input and fetch.accepted_pages().has(page)
    }

    if told_before.has(asked.size) { fetch.tell_length(items.size) }
    if guessed_before.get(asked.size) is some(some(guess)) { fetch.guess_length(guess) }
    wanted = fetch.wanted_page()
    while fetch.next() is some(ready) {
      decreases items.size - output.size

      output.push(ready)
    }

    page = wanted else return (output, asked)
    if told_between.has(asked.size) { fetch.tell_length(items.size) }
    if guessed_between.get(asked.size) is some(some(guess)) { fetch.guess_length(guess) }
    fetch.supply(page, page_of(items, page, page_size))
    asked.push(page)

    // It ends because it runs out of pages, and not because a list can't grow any longer.
    proof pigeonhole_in_range(asked, number => number, 0, longest_input)
  }
}

// Something that a caller does. `:reply(page)` hands over what the list really has on that page.
pub type Call = ask | reply(Int) | tell | guess(Int) | next

// True replies never give a wrong item, however late, often or out of order they come, and whatever
// else is called in between. Returns the output, and whether the fetch is done.
pub fn fetch_in_any_order(
  slice: Slice,
  items: [Int],
  page_size: PageSize,
  calls: [Call],
) -> (List<Int>, Bool) {
  claim never panics except ["deep recursion"]
  claim terminates
  claim succeeds and begins_selection(result.0, slice, items)
  claim if succeeds and result.1 { slice.selects(result.0, items) }

  var fetch = Fetch<Int>.new(slice, page_size), output = List<Int>()
  for call in calls {
    invariant is_fetching(fetch, slice, items, page_size) and has_given(fetch, output, items)
    invariant output.size <= slice.count_at(items.size)

    match call {
      :ask => _ = fetch.wanted_page()
      :reply(page) => fetch.supply(page, page_of(items, page, page_size)) catch _ {}
      :tell => fetch.tell_length(items.size)
      :guess(length) => fetch.guess_length(length)
      :next => if fetch.next() is some(ready) { output.push(ready) }
    }
  }

  is_done = fetch.wanted_page() is none
  while fetch.next() is some(ready) {
    decreases items.size - output.size
    invariant is_fetching(fetch, slice, items, page_size) and has_given(fetch, output, items)

    output.push(ready)
  }

  (output, is_done)
}

// One request to a log, which grows by `growth` items before the page is read. There may be a guess
// before asking, and another between asking and supplying.
pub data Round { growth: Size, guess_before: Int?, guess_between: Int? }

// If a log only grows at the back and its length is never told, no page that's asked for is
// refused, and a finished fetch gives the selection at some length from the log's first to its
// last. The log is the start of `items`. Returns the output and that last length, or none if the
// rounds run out first.
pub fn fetch_while_growing(
  slice: Slice,
  items: [Int],
  page_size: PageSize,
  first_length: Size,
  rounds: [Round],
) -> (List<Int>, Size)? {
  proved require first_length <= items.size
  claim never panics except ["deep recursion"]
  claim succeeds
  claim if succeeds and result is some((output, last_length)) {
    any length in first_length..=last_length { slice.selects(output, items[..length]) }
  }

  var fetch = Fetch<Int>.new(slice, page_size), output = List<Int>(), length = first_length
  for round in rounds {
    invariant first_length <= length <= items.size
    invariant is_following(fetch, slice, items, page_size, first_length, length)
    invariant has_given_at_any_length(fetch, output, items)

    if round.guess_before is some(guess) { fetch.guess_length(guess) }
    wanted = fetch.wanted_page()
    while fetch.next() is some(ready) { output.push(ready) }

    page = wanted else {
      // The length that it goes by is the log's, unless it saw the log end sooner.
      prove slice.selects(output, items[..min(length, fetch.longest_allowed())])
      return (output, length)
    }

    if round.guess_between is some(guess) { fetch.guess_length(guess) }
    length = min(length + round.growth, items.size)

    // If the log has grown past the end that the fetch saw, this page was full before and after.
    spec seen = min(length, fetch.longest_allowed())
    prove fetch.allows(seen)
    prove count_on_page(page, page_size, seen) == count_on_page(page, page_size, length)
    fetch.supply(page, page_of(items[..length], page, page_size))
  }

  none
}

// Whatever a fetch has accepted so far, one more page settles a guess that isn't ignored, or two if
// it's a multiple of the page size. A right guess then leaves nothing to search for.
pub fn settle_guess(edit fetch: Fetch<Int>, items: [Int], page_size: PageSize, guess: Int) {
  proved require fetch.page_size() == page_size and fetch.allows(items.size)
  proved require not fetch.ignores_guess(guess)
  claim never panics except ["deep recursion"]
  claim terminates
  claim succeeds and fetch.allows(items.size) and fetch.open_guess() is none
  claim if guess == items.size { fetch.knows_length() and not fetch.is_searching() }

  fetch.guess_length(guess)
  if fetch.wanted_page() is some(page) { fetch.supply(page, page_of(items, page, page_size)) }
  if guess % page_size == 0 and fetch.wanted_page() is some(page) {
    fetch.supply(page, page_of(items, page, page_size))
  }
}

fn page_of(items: [Int], page: Int, page_size: PageSize) -> [Int] {
  claim if page >= 0 { result.size == count_on_page(page, page_size, items.size) }

  if page < 0 { return [] }
  items[Int(min(i128(page) * page_size, items.size))..].first_items(page_size)
}

spec fn begins_selection(output: [Int], slice: Slice, items: [Int]) -> Bool {
  output.size <= slice.count_at(items.size) and every index in 0..output.size {
    output.get(index) == items.get(slice.position_at(items.size, index))
  }
}

// All that the fetch has accepted is true of `items`.
spec fn is_fetching(fetch: Fetch<Int>, slice: Slice, items: [Int], page_size: Int) -> Bool {
  fetch.applied_slice() == slice
    and fetch.page_size() == page_size
    and fetch.allows(items.size)
    and has_true_items(fetch, items)
}

spec fn has_true_items(fetch: Fetch<Int>, items: [Int]) -> Bool {
  every position: Int {
    not fetch.supplied().has(position) or fetch.supplied().get(position) == items.get(position)
  }
}

// `output` is all that it has handed on, and is how the selection begins.
spec fn has_given(fetch: Fetch<Int>, output: [Int], items: [Int]) -> Bool {
  output.size == fetch.handed_count() and every index in 0..output.size {
    output.get(index) == items.get(fetch.applied_slice().position_at(items.size, index))
  }
}

// The accepted pages fit the log as it is now, or as it was at some time since its first length. In
// that case, the fetch saw it end in an accepted page or between two pages, so all the pages that
// it can still ask for were already full.
spec fn is_following(
  fetch: Fetch<Int>,
  slice: Slice,
  items: [Int],
  page_size: PageSize,
  first_length: Int,
  length: Int,
) -> Bool {
  end = fetch.longest_allowed()
  fetch.applied_slice() == slice
    and fetch.page_size() == page_size
    and first_length <= end
    and fetch.allows(min(length, end))
    and (end >= items.size or end % page_size == 0 or fetch.accepted_pages().has(end / page_size))
    and has_true_items(fetch, items)
}

spec fn has_given_at_any_length(fetch: Fetch<Int>, output: [Int], items: [Int]) -> Bool {
  output.size == fetch.handed_count() and every length: Length {
    not fetch.allows(length) or every index in 0..output.size {
      position = fetch.applied_slice().position_at(length, index)
      0 <= position < length and output.get(index) == items.get(position)
    }
  }
}
