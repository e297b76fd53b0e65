// What a paged list's replies say about its length, and where to look for its end.

import ./positions { Length }

pub type PageSize = Int where it >= 1

// Why a page or a length wasn't accepted.
pub type Refusal = too_long | contradiction | done

pub Refusal is Shown {
  fn text(self) -> Text {
    match self {
      :too_long => "the page has too many items"
      :contradiction => "no list could give this along with what was already accepted"
      :done => "the fetch is done"
    }
  }
}

// The accepted replies are those of a list of any length in `shortest..=longest`, and of no other.
pub type Pages {
  pub readonly size: PageSize,
  pub readonly shortest: Length = 0,
  pub readonly longest: Length = Int.max_value(),
}

pub fn Pages.new(size: PageSize) -> Pages { Pages { size } }

// Takes in that a page has `count` items.
pub fn Pages.accept_page(edit self, page: Length, count: Size) fails Refusal {
  if count > @size { fail :too_long }
  end = i128(page) * @size + count
  @narrow(if count > 0 { end } else { 0 }, if count < @size { end } else { @longest })
}

pub fn Pages.accept_length(edit self, length: Int) fails Refusal { @narrow(length, length) }

fn Pages.narrow(edit self, from: i128, until: i128) fails Refusal {
  (shortest, longest) = (max(from, @shortest), min(until, @longest))
  if shortest > longest { fail :contradiction }
  @shortest = Int(shortest)
  @longest = Int(longest)
}

// Returns the next page to try in a search for the end. It goes twice as far each time, until that
// would pass the middle of the pages that are in doubt, and from then on it halves those.
pub fn Pages.probe(self) -> Length {
  (first, last) = (@shortest / @size, (@longest - 1) / @size)
  first + min(first, (last - first) / 2)
}
