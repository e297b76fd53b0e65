// The cases for the items between two ends.

import big { Integer }
import ./cases { Cases, Run }
import ./formula { Formula }
import ./numbers { Whole, one, zero }
import ./quotient { Quotient, Trend }

// Any Int that isn't negative will do. It's wider, since the index `Int.min_value()` is 2^63 from
// the back.
pub type Distance = i128 where 0 <= it <= 1 << 63

// A place between two items, with that many items in front of it or behind it. If the sequence is
// too short for that, it's the sequence's far end.
pub type End = front(Distance) | back(Distance)

pub spec fn End.at(self, length: Int) -> Int {
  match self {
    :front(distance) => min(distance, length)
    :back(distance) => max(length - distance, 0)
  }
}

// The place just before an item, whose index counts from the back if it's negative.
pub fn before_item(index: Int) -> End {
  if index >= 0 { :front(index) } else { :back(-i128(index)) }
}

pub fn after_item(index: Int) -> End {
  if index >= 0 { :front(i128(index) + 1) } else { :back(-1 - index) }
}

pub fn between(start: End, stop: End) -> Cases {
  claim every n: Whole {
    if n.value >= 0 {
      run = result.at(n.value)
      run.count.at(n.value) == max(stop.at(n.value) - start.at(n.value), 0)
        and (run.count.at(n.value) == 0 or run.first.at(n.value) == start.at(n.value))
    }
  }

  claim result.is_regular(1)

  var window = Cases.empty()
  match (start, stop) {
    (:front(a), :front(b)) => if a < b {
      add_case(edit window, from: a + 1, first: (0, a), count: (1, -a))
      add_case(edit window, from: b, first: (0, a), count: (0, b - a))
    }
    (:front(a), :back(b)) =>
      add_case(edit window, from: a + b + 1, first: (0, a), count: (1, -a - b))
    (:back(a), :back(b)) => if a > b {
      add_case(edit window, from: b + 1, first: (0, 0), count: (1, -b))
      add_case(edit window, from: a, first: (1, -a), count: (0, a - b))
    }
    // The start overtakes the stop, so this grows, levels off, shrinks and vanishes.
    (:back(a), :front(b)) => if a > 0 and b > 0 {
      add_case(edit window, from: 1, first: (0, 0), count: (1, 0))
      if a < b {
        add_case(edit window, from: a, first: (1, -a), count: (0, a))
      }

      if b < a { add_case(edit window, from: b, first: (0, 0), count: (0, b)) }
      add_case(edit window, from: max(a, b), first: (1, -a), count: (-1, a + b))
      window.set_from(Integer.from_i128(a + b), Run.empty())
    }
  }

  window
}

// A pair stands for `trend * length + offset`.
inline fn add_case(edit window: Cases, from: i128, first: (Trend, i128), count: (Trend, i128)) {
  var start = Formula.fixed(zero)
  start.add(one, Quotient.linear(first.0, Integer.from_i128(first.1)))
  run = Run { first: start, count: Quotient.linear(count.0, Integer.from_i128(count.1)) }
  window.set_from(Integer.from_i128(from), run)
}
