// Laws about a whole fetch. caller.stet says what each `Action` does.

part of proved

// Whatever was done first, a fetch that's given the pages that it asks for comes to an end, refuses
// none of them nor the length, and gives the whole selection. Returns the output, and the pages
// that were answered.
pub fn fetch_in_pages(
  slice: Slice,
  items: [Int],
  page_size: PageSize,
  actions: [Action],
) -> (List<Int>, List<Int>) {
  claim never panics except ["deep recursion"]
  claim terminates
  claim succeeds and slice.selects(result.0, items) and result.1.all_distinct(page => page)

  var caller = Caller.new(slice, items, page_size, items.size)
  for action in actions { caller.perform(action) }
  while not caller.is_done_after_asking() {
    decreases longest_input - caller.answered.size

    caller.answer()

    // It ends because it runs out of pages, and not because a list can't grow any longer.
    proof pigeonhole_in_range(caller.answered, number => number, 0, longest_input)
  }

  (caller.output, caller.answered)
}

// True replies never give a wrong item, however late, often or out of order they come, and whatever
// else is called in between. Returns the output, and whether the fetch is done.
pub fn fetch_in_any_order(
  slice: Slice,
  items: [Int],
  page_size: PageSize,
  actions: [Action],
) -> (List<Int>, Bool) {
  claim never panics except ["deep recursion"]
  claim terminates
  claim succeeds and begins_selection(result.0, slice, items, items.size)
  claim if succeeds and result.1 { slice.selects(result.0, items) }

  var caller = Caller.new(slice, items, page_size, items.size)
  for action in actions { caller.perform(action) }
  is_done = caller.is_done_after_asking()
  (caller.output, is_done)
}

// If a log only grows at the back and its length is never told, no page that's read after it's
// asked for is refused, and a finished fetch gives the selection at some length from the log's
// first to its last. The log is the start of `items`. Returns the output and that last length, or
// none if the actions leave the fetch unfinished.
pub fn fetch_while_growing(
  slice: Slice,
  items: [Int],
  page_size: PageSize,
  first_length: Size,
  actions: [Action],
) -> (List<Int>, Size)? {
  proved require first_length <= items.size, not actions.has(:tell)
  claim never panics except ["deep recursion"]
  claim succeeds
  claim if succeeds and result is some((output, last_length)) {
    any length in first_length..=last_length { slice.selects(output, items[..length]) }
  }

  var caller = Caller.new(slice, items, page_size, first_length)
  for action in actions { caller.perform(action) }
  if caller.is_done_after_asking() { (caller.output, caller.length) } else { none }
}

// Whatever a fetch has accepted so far, one more page settles a guess that isn't ignored, or two if
// it's a multiple of the page size. A right guess then leaves nothing to search for.
pub fn settle_guess(edit fetch: Fetch<Int>, items: [Int], page_size: PageSize, guess: Int) {
  proved require fetch.page_size() == page_size and fetch.allows(items.size)
  proved require not fetch.ignores_guess(guess)
  claim never panics except ["deep recursion"]
  claim terminates
  claim succeeds and fetch.allows(items.size) and fetch.open_guess() is none
  claim if guess == items.size { fetch.knows_length() and not fetch.is_searching() }

  fetch.guess_length(guess)
  if fetch.wanted_page() is some(page) { fetch.supply(page, page_of(items, page, page_size)) }
  if guess % page_size == 0 and fetch.wanted_page() is some(page) {
    fetch.supply(page, page_of(items, page, page_size))
  }
}
