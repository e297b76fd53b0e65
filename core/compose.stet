// Combines the cases of two slices, where the later one selects from what the earlier one picked.

import big { Integer }
import ./cases { Cases, Run, is_within }
import ./numbers { Whole, zero }
import ./odometer { next_wheel_fits }
import ./quotient { Quotient }

// Sweeps up through the lengths. The earlier slice's count is the later one's length, so a new case
// begins when the earlier case ends, or when its count moves on to another of the later cases.
// `step` is the earlier slice's.
pub fn chain(earlier: Cases, step: Integer, later: Cases) -> Cases {
  proved require every n: Whole { n.value < 0 or earlier.at(n.value).count.at(n.value) >= 0 }
  claim every n: Whole {
    n.value < 0 or is_chain_at(result.at(n.value), earlier, step, later, n.value)
  }

  claim every later_step: Whole {
    if earlier.is_regular(step.value()) and later.is_regular(later_step.value) {
      result.is_regular(step.value() * later_step.value)
    }
  }

  var combined = Cases.empty(), from = copy zero
  loop {
    decreases (
      max(earlier.last().from.value() - from.value(), 0),
      count_left(earlier.last().run.count, later, from.value()),
    )
    invariant every n: Whole {
      if 0 <= n.value < from.value() {
        is_chain_at(combined.at(n.value), earlier, step, later, n.value)
      }
    }

    invariant every n: Whole {
      if 0 <= n.value < from.value() {
        stays_regular(combined.at(n.value), earlier, step, later, n.value)
      }
    }

    (run, end) = case_from(from, earlier, step, later)
    combined.set_from(from, run)
    from = end else return combined
  }
}

// How far `count` can still move before it's in the last of the later cases that it will reach.
spec fn count_left(count: Quotient, later: Cases, length: Int) -> Int {
  last_from = later.list[later.list.size - 1].from.value()
  max(if count.trend > 0 { last_from - count.at(length) } else { count.at(length) }, 0)
}

pub spec fn is_chain_at(
  run: Run,
  earlier: Cases,
  step: Integer,
  later: Cases,
  length: Int,
) -> Bool {
  outer = earlier.at(length)
  is_nested_at(run, outer, step, later.at(outer.count.at(length)), length)
}

pub spec fn is_nested_at(run: Run, outer: Run, step: Integer, inner: Run, length: Int) -> Bool {
  kept = outer.count.at(length)
  run.count.at(length) == inner.count.at(kept)
    and (run.count.at(length) == 0
      or run.first.at(length) == outer.first.at(length) + step.value() * inner.first.at(kept))
}

spec fn stays_regular(run: Run, earlier: Cases, step: Integer, later: Cases, length: Int) -> Bool {
  outer = earlier.at(length)
  is_geared_from(run, outer, step, later.at(outer.count.at(length)))
}

// The run is geared if the two that it was made from are.
spec fn is_geared_from(run: Run, outer: Run, step: Integer, inner: Run) -> Bool {
  (inner.count.trend != 0 or run.count.trend == 0) and every inner_step: Whole {
    if outer.is_geared(step.value()) and inner.is_geared(inner_step.value) {
      run.is_geared(step.value() * inner_step.value)
    }
  }
}

// Returns the combined run at the length `from`, and the length at which it ends.
fn case_from(from: Integer, earlier: Cases, step: Integer, later: Cases) -> (Run, Integer?) {
  proved require from.value() >= 0, earlier.at(from.value()).count.at(from.value()) >= 0
  claim is_within(from.value(), from, result.1)
  claim every n: Whole {
    if is_within(n.value, from, result.1) { is_chain_at(result.0, earlier, step, later, n.value) }
  }

  claim every n: Whole {
    if is_within(n.value, from, result.1) { stays_regular(result.0, earlier, step, later, n.value) }
  }

  // The last of the earlier cases never ends, but its count can pass only so many later ones.
  spec last = earlier.list[earlier.list.size - 1]
  claim if result.1 is some(end) and from.value() >= last.from.value() {
    count_left(last.run.count, later, end.value()) < count_left(last.run.count, later, from.value())
      or last.run.count.at(end.value()) < 0
  }

  outer_index = earlier.find(from)
  outer = earlier.list[outer_index]
  inner_index = later.find(outer.run.count.evaluate(from))
  inner = later.list[inner_index]
  inner_end = leaves(outer.run.count, from, inner.from, later.end_of(inner_index))
  (nest(outer.run, step, inner.run), sooner(earlier.end_of(outer_index), inner_end))
}

fn nest(outer: Run, step: Integer, inner: Run) -> Run {
  claim every n: Whole { is_nested_at(result, outer, step, inner, n.value) }
  claim is_geared_from(result, outer, step, inner)

  // Empty runs all look the same, so that neighboring ones merge.
  if inner == Run.empty() { return Run.empty() }

  var first = outer.first
  first.add_substituted(step, inner.first, outer.count)
  run = Run { first, count: inner.count.substitute(outer.count) }
  prove every inner_step: Whole {
    if outer.is_geared(step.value()) and inner.is_geared(inner_step.value) {
      run.is_geared(step.value() * inner_step.value)
    }
  } by {
    if run.count.trend != 0 {
      next_wheel_fits(
        run.first.terms,
        outer.first.terms.size,
        inner.first.terms,
        outer.count,
        step.value(),
        inner_step.value,
        inner.count,
        run.count,
      )
    }
  }

  run
}

// Returns the first length after `from` at which `count` is outside `low..high`, if there is one.
fn leaves(count: Quotient, from: Integer, low: Integer, high: Integer?) -> Integer? {
  proved require is_within(count.at(from.value()), low, high)
  claim is_within(from.value(), from, result)

  claim every n: Whole {
    if is_within(n.value, from, result) { is_within(count.at(n.value), low, high) }
  }

  claim if result is some(end) { not is_within(count.at(end.value()), low, high) }

  if count.trend == 0 { return none }
  if count.trend < 0 { return count.offset.sub(low.mul(count.divisor)).add_int(1) }
  (try high).mul(count.divisor).sub(count.offset)
}

fn sooner(end: Integer?, other_end: Integer?) -> Integer? {
  a = end else return other_end
  b = other_end else return end
  if a.compare(b) <= 0 { a } else { b }
}
