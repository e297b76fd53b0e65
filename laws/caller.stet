// The caller that the laws about a fetch are stated for. It makes the real calls, with true
// replies.

part of proved

// Something that a caller does. A reply has what's on its page at that moment.
pub type Action =
  | ask
  // Supplies the page that was last named, unless that page has been accepted.
  | answer
  // Supplies any page, as a late or repeated reply would, and carries on if it's refused.
  | reply(Int)
  | tell
  | guess(Int)
  | next
  // Waits while the list grows by this many items, if it has any left to add.
  | wait(Size)

// Fetches from a list that's the start of `items`, and grows from `first_length` to all of them. So
// a list that begins as all of them never changes.
type Caller {
  slice: Slice,
  items: [Int],
  page_size: PageSize,
  first_length: Size,
  length: Size,
  fetch: Fetch<Int>,
  named: Length? = none,
  answered: List<Int> = [],
  output: List<Int> = [],
}
  claim @first_length <= @length <= @items.size
  claim @fetch.applied_slice() == @slice and @fetch.page_size() == @page_size
  claim @fetch.asked_page() == @named
  // All that the fetch has accepted was true of the list at some time.
  claim @first_length <= @fetch.longest_allowed() and @fetch.allows(@seen_length())
  claim every position: Int {
    not @fetch.supplied().has(position) or @fetch.supplied().get(position) == @items.get(position)
  }
  claim @fetch.longest_allowed() >= @items.size or awaits_only_full_pages(@fetch)
  claim @answered.all_distinct(page => page) and every page in @answered {
    0 <= page < longest_input and @fetch.accepted_pages().has(page)
  }
  // Whichever length the list turns out to have, no item was wrong.
  claim @output.size == @fetch.handed_count() and every length: Length {
    not @fetch.allows(length) or begins_selection(@output, @slice, @items, length)
  }

// The length that the fetch goes by is the list's, unless it saw the list end sooner.
spec fn Caller.seen_length(self) -> Int { min(@length, @fetch.longest_allowed()) }

// The fetch saw the list end in an accepted page or between two pages, and has asked for no page
// past that.
spec fn awaits_only_full_pages(fetch: Fetch<Int>) -> Bool {
  (end, page_size) = (fetch.longest_allowed(), fetch.page_size())
  (end % page_size == 0 or fetch.accepted_pages().has(end / page_size))
    and if fetch.asked_page() is some(page) { page * page_size < end } else { true }
}

// `output` is how the selection from the first `length` items begins.
spec fn begins_selection(output: [Int], slice: Slice, items: [Int], length: Int) -> Bool {
  output.size <= slice.count_at(length) and every index in 0..output.size {
    position = slice.position_at(length, index)
    0 <= position < length and output.get(index) == items.get(position)
  }
}

fn Caller.new(slice: Slice, items: [Int], page_size: PageSize, first_length: Size) -> Caller {
  proved require first_length <= items.size

  fetch = Fetch<Int>.new(slice, page_size)
  Caller { slice, items, page_size, first_length, length: first_length, fetch }
}

// Fails if the fetch refuses an answer or a length.
fn Caller.perform(edit self, action: Action) {
  proved require action is not :tell or @first_length == @items.size
  claim succeeds

  match action {
    :ask => @ask()
    :answer => @answer()
    :reply(page) => @reply(page) catch _ {}
    :tell => @fetch.tell_length(@length)
    :guess(length) => @fetch.guess_length(length)
    :next => _ = @take_next()
    :wait(growth) => @length = min(@length + growth, @items.size)
  }
}

fn Caller.ask(edit self) { @named = @fetch.wanted_page() }

fn Caller.answer(edit self) {
  claim succeeds
  claim old @named is none or @answered.size == old @answered.size + 1

  page = @named else return
  @reply(page)
  @answered.push(page)
}

fn Caller.reply(edit self, page: Int) {
  claim if old @named == page { succeeds and @fetch.accepted_pages().has(page) }
  claim @answered == old @answered

  // If the list has grown past the end that the fetch saw, this page was full before and after.
  prove if @fetch.awaited_page() == page {
    count_on_page(page, @page_size, @seen_length()) == count_on_page(page, @page_size, @length)
  }

  @fetch.supply(page, page_of(@items[..@length], page, @page_size))
  @named = none
}

// Returns false if no item is ready.
fn Caller.take_next(edit self) -> Bool {
  ready = @fetch.next() else return false
  @output.push(ready)
  true
}

// Asks whether the fetch is done, and takes all that's ready.
fn Caller.is_done_after_asking(edit self) -> Bool {
  claim terminates
  claim result == (@named is none) and @answered == old @answered
  claim if result { @slice.selects(@output, @items[..@seen_length()]) }

  @ask()
  while @take_next() {
    decreases @items.size - @output.size
    invariant @fetch.awaited_page() == @named
  }

  @named is none
}

fn page_of(items: [Int], page: Int, page_size: PageSize) -> [Int] {
  claim if page >= 0 { result.size == count_on_page(page, page_size, items.size) }

  if page < 0 { return [] }
  items[Int(min(i128(page) * page_size, items.size))..].first_items(page_size)
}
