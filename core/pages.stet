// What a paged list's replies say about its length, and where to look for its end.

import ./positions { Length, longest_input }

pub type PageSize = Int where it >= 1

// Why a page or a length wasn't accepted.
pub type Refusal = too_long | contradiction | done | wrong_page

pub Refusal is Shown {
  fn text(self) -> Text {
    match self {
      :too_long => "the page has too many items"
      :contradiction => "no list could give this along with what was already accepted"
      :done => "the fetch is done"
      :wrong_page => "the fetch is waiting for another page"
    }
  }
}

// How many items a list of this length has on a page.
pub spec fn count_on_page(page: Int, page_size: Int, length: Int) -> Int {
  max(0, min(length - page * page_size, page_size))
}

// The accepted replies are those of a list of any length in `shortest..=longest`, and of no other.
pub type Pages {
  pub readonly size: PageSize,
  pub readonly shortest: Length = 0,
  pub readonly longest: Length = longest_input,
  pub readonly accepted: ProofOnly<SpecSet<Int>> = proof_only(SpecSet<Int>()),
}
  claim @shortest <= @longest
  claim every position in @shortest..@longest { not @accepted.has(position / @size) }
  // Until the length is known, the shortest list ends with an accepted page that was full.
  claim if 0 < @shortest < @longest {
    @accepted.has((@shortest - 1) / @size) and @shortest % @size == 0
  }

pub spec fn Pages.allows(self, length: Int) -> Bool { @shortest <= length <= @longest }

// Some list that fits the accepted replies has this many items on the page.
pub spec fn Pages.could_have(self, page: Int, count: Int) -> Bool {
  any length in @shortest..=@longest { count_on_page(page, @size, length) == count }
}

// An accepted page had an item at this position.
pub spec fn Pages.had_item(self, position: Int) -> Bool {
  0 <= position < @shortest and @accepted.has(position / @size)
}

pub fn Pages.new(size: PageSize) -> Pages { Pages { size } }

// Takes in that a page has `count` items.
pub fn Pages.accept_page(edit self, page: Length, count: Size) fails Refusal {
  claim if count > @size {
    fails :too_long
  } else if (old self).could_have(page, count) {
    succeeds
  } else {
    fails :contradiction
  }

  claim if fails { identical(self, old self) }
  claim @size == old @size and old @shortest <= @shortest and @longest <= old @longest
  claim if succeeds { identical(@accepted, (old @accepted).with_key(page)) }
  claim if succeeds and count > 0 { page * @size + count <= @shortest }
  claim if succeeds {
    every length: Int {
      @allows(length) == ((old self).allows(length) and count_on_page(page, @size, length) == count)
    }
  }

  claim if succeeds {
    every position: Int {
      @had_item(position) == ((old self).had_item(position) or 0 <= position - page * @size < count)
    }
  }

  if count > @size { fail :too_long }
  end = i128(page) * @size + count
  (from, until) = (if count > 0 { end } else { 0 }, if count < @size { end } else { @longest })
  narrow(edit @shortest, edit @longest, from, until)
  prove count_on_page(page, @size, @shortest) == count
  @accepted = proof_only(@accepted.with_key(page))
}

pub fn Pages.accept_length(edit self, length: Int) fails Refusal {
  claim if (old self).allows(length) {
    succeeds and @shortest == length and @longest == length
  } else {
    fails :contradiction and identical(self, old self)
  }

  claim @size == old @size and identical(@accepted, old @accepted)
  claim every position: Int { @had_item(position) == (old self).had_item(position) }

  narrow(edit @shortest, edit @longest, length, length)
}

fn narrow(edit shortest: Length, edit longest: Length, from: i128, until: i128) fails Refusal {
  (low, high) = (max(from, shortest), min(until, longest))
  if low > high { fail :contradiction }
  shortest = Int(low)
  longest = Int(high)
}

// Returns the next page to try in a search for the end. It goes twice as far each time, until that
// would pass the middle of the pages that are in doubt, and from then on it halves those.
pub fn Pages.probe(self) -> Length {
  proved require @shortest < @longest
  claim not @accepted.has(result) and result * @size < @longest

  (first, last) = (@shortest / @size, (@longest - 1) / @size)
  page = first + min(first, (last - first) / 2)
  spec doubtful = max(page * @size, @shortest)
  prove doubtful < @longest and doubtful / @size == page

  page
}

// Whether the accepted replies neither rule this length out nor show that it's the list's.
pub fn Pages.leaves_open(self, length: Length) -> Bool {
  @shortest < @longest and @shortest <= length <= @longest
}

// Returns the page that checks a guess at the length, or none if the guess is ruled out or the
// length is known. That's the page of its last item. But a full page doesn't show that the list
// ends there, so once that item is known to exist, it's the page after.
pub fn Pages.page_to_check(self, guess: Length) -> Length? {
  claim if result is some(page) { not @accepted.has(page) and page * @size < @longest }
  claim (result is none) == (@shortest == @longest or not @allows(guess))
  claim if result is some(page) and guess >= 1 {
    last = (guess - 1) / @size
    page == if @accepted.has(last) { last + 1 } else { last }
  }

  if not @leaves_open(guess) { return none }
  max(guess - 1, @shortest) / @size
}
