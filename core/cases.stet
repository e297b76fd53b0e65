// Divides all lengths into ranges, each with its own formulas.

import big { Integer }
import ./formula { Formula }
import ./numbers { Whole, zero }
import ./odometer { can_add_wheel, is_odometer }
import ./quotient { Quotient }

// Where a selection starts, and how many items it has.
pub data Run { first: Formula, count: Quotient }

// The start is an odometer, and the count is level or could be its next wheel. So the position just
// past the selection is an odometer too.
pub spec fn Run.is_geared(self, step: Int) -> Bool {
  opaque

  is_odometer(@first.terms) and (@count.trend == 0 or can_add_wheel(@first.terms, step, @count))
}

// A case lasts until the next one begins, and the last one never ends.
pub data Case { from: Integer, run: Run }

pub type Cases { pub readonly list: List<Case> }
  claim @list.size > 0 and @list[0].from.value() == 0
  claim in_order(@list)

pub spec fn in_order(list: [Case]) -> Bool {
  every j in 0..list.size {
    every i in 0..j { list[i].from.value() < list[j].from.value() }
  }
}

pub spec fn run_at(list: [Case], length: Int) -> Run {
  require list.size > 0

  last = list[list.size - 1]
  if list.size == 1 or last.from.value() <= length {
    last.run
  } else {
    run_at(list[..list.size - 1], length)
  }
}

pub spec fn Cases.at(self, length: Int) -> Run { run_at(@list, length) }

// Every run is geared, and one that isn't empty throughout is never empty where it applies.
pub spec fn Cases.is_regular(self, step: Int) -> Bool {
  every n: Whole { n.value < 0 or is_regular_at(@at(n.value), step, n.value) }
}

pub spec fn is_regular_at(run: Run, step: Int, length: Int) -> Bool {
  run.is_geared(step) and (run.count.trend == 0 or run.count.at(length) > 0)
}

// An end of none is never reached.
pub spec fn is_within(length: Int, from: Integer, end: Integer?) -> Bool {
  from.value() <= length and if end is some(limit) { length < limit.value() } else { true }
}

pub fn Run.empty() -> Run {
  claim every n: Whole { result.count.at(n.value) == 0 }
  claim result.count.trend == 0 and result.first.terms.is_empty()

  Run { first: Formula.fixed(zero), count: Quotient.linear(0, zero) }
}

// Picks nothing at any length.
pub fn Cases.empty() -> Cases {
  claim every n: Whole { result.at(n.value).count.at(n.value) == 0 }
  claim every n: Whole { result.at(n.value) == Run.empty() }

  Cases { list: [Case { from: zero, run: Run.empty() }] }
}

// Uses `run` for all lengths of at least `from`. If the case before has that run, it just goes on.
pub fn Cases.set_from(edit self, from: Integer, run: Run) {
  proved require from.value() >= 0
  claim every n: Whole {
    if n.value >= 0 {
      @at(n.value) == if n.value >= from.value() { run } else { (old self).at(n.value) }
    }
  }

  while @list.last() is some(last) and last.from.compare(from) >= 0 {
    invariant if @list.size == 0 { from.value() == 0 } else { @list[0].from.value() == 0 }
    invariant every n: Whole {
      if 0 <= n.value < from.value() {
        @list.size > 0 and run_at(@list, n.value) == (old self).at(n.value)
      }
    }

    @list.pop()
  }

  if @list.last() is some(last) and last.run == run { return }
  @list.push(Case { from, run })
}

// Returns the index of the case that covers `length`.
pub fn Cases.find(self, length: Integer) -> Size {
  proved require length.value() >= 0
  claim result < @list.size and 0 <= @list[result].from.value() <= length.value()
  claim result + 1 == @list.size or length.value() < @list[result + 1].from.value()
  claim every n: Whole {
    if @list[result].from.value() <= n.value <= length.value() { @at(n.value) == @list[result].run }
  } by {
    case_applies(@list, result, n.value)
  }

  @list.partition_point(case => case.from.compare(length) <= 0) - 1
}

pub fn Cases.last(self) -> read Case {
  claim result.from.value() >= 0
  claim every n: Whole { n.value < result.from.value() or @at(n.value) == result.run }

  @list[@list.size - 1]
}

// Returns the first length that's past a case, or none for the last case.
pub fn Cases.end_of(self, index: Size) -> Integer? {
  proved require index < @list.size
  claim every n: Whole {
    if is_within(n.value, @list[index].from, result) { @at(n.value) == @list[index].run }
  }

  @list.get(index + 1)?.from
}

pub proof fn case_applies(list: [Case], index: Int, length: Int) {
  require in_order(list), 0 <= index < list.size, list[index].from.value() <= length
  require index + 1 == list.size or length < list[index + 1].from.value()
  claim run_at(list, length) == list[index].run

  if index + 1 < list.size { case_applies(list[..list.size - 1], index, length) }
}
