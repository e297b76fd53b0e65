// Selections such as "all but the last three" or "every second one backward", which combine into
// one value before the sequence's length is known.

pub module

import big { Integer }
import ./core/cases { Cases, Run }
import ./core/compose
import ./core/numbers { Whole, one }
import ./core/positions
import ./core/window

pub type Distance = window.Distance
pub type End = window.End
pub type Length = positions.Length
pub type Positions = positions.Positions
pub type Step = positions.Step

// A selection from a sequence of any length.
pub type Slice { by_length: Cases, step: Integer }
  claim @step.value() != 0
  claim every n: Whole {
    if n.value >= 0 { 0 <= @count_at(n.value) <= n.value }
  }
  // No position is out of bounds, at any length.
  claim every n: Whole {
    if n.value >= 0 {
      every index in 0..@count_at(n.value) { 0 <= @position_at(n.value, index) < n.value }
    }
  }

// How many items the slice picks from a sequence of this length.
pub spec fn Slice.count_at(self, length: Int) -> Int { @by_length.at(length).count.at(length) }

// Where its item number `index` is, in a sequence of this length.
pub spec fn Slice.position_at(self, length: Int, index: Int) -> Int {
  @by_length.at(length).first.at(length) + index * @step.value()
}

// The items between two ends, as in `Slice.between(:front(1), :back(3))`.
pub fn Slice.between(start: End, stop: End) -> Slice {
  claim every n: Whole {
    if n.value >= 0 {
      result.count_at(n.value) == max(stop.at(n.value) - start.at(n.value), 0)
        and every index in 0..result.count_at(n.value) {
          result.position_at(n.value, index) == start.at(n.value) + index
        }
    }
  }

  Slice { by_length: window.between(start, stop), step: one }
}

// What `next` picks from the items that this picks.
pub fn Slice.then(self, next: Slice) -> Slice {
  // For every length, it picks exactly the positions that the two would pick in turn.
  claim result.is_chain(self, next)

  by_length = compose.chain(@by_length, @step, next.by_length)
  step = @step.mul(next.step)
  prove every n: Whole {
    n.value < 0 or picks_in_turn(by_length.at(n.value), step, self, next, n.value)
  } by {
    nested_positions(by_length.at(n.value), step, self, next, n.value)
  }

  Slice { by_length, step }
}

pub spec fn Slice.is_chain(self, earlier: Slice, later: Slice) -> Bool {
  every n: Whole {
    if n.value >= 0 {
      kept = earlier.count_at(n.value)
      @count_at(n.value) == later.count_at(kept) and every index in 0..@count_at(n.value) {
        @position_at(n.value, index) == earlier.position_at(n.value, later.position_at(kept, index))
      }
    }
  }
}

// Returns the positions that this picks from a sequence of `length` items.
pub fn Slice.resolve(self, length: Length) -> Positions {
  claim never panics except ["deep recursion"]
  claim result.count == @count_at(length)
  claim every index in 0..result.count { result.at(index) == @position_at(length, index) }

  // No resolved position is out of bounds.
  claim every index in 0..result.count { 0 <= result.at(index) < length }

  n = Integer.from_int(length)
  run = @by_length.list[@by_length.find(n)].run
  count = narrow(run.count.evaluate(n))
  if count == 0 { return positions.nowhere }

  prove 0 <= @position_at(length, 0) < length
  prove count == 1 or 0 <= @position_at(length, 1) < length

  // With one position the step means nothing, and it may be too large for an Int.
  step = if count == 1 { 1 } else { narrow(@step) }
  positions.evenly_spaced(narrow(run.first.evaluate(n)), step, count)
}

// Returns a copy of the items that this picks.
pub fn Slice.pick<T: Copy>(self, items: [T]) -> List<T> {
  claim result.size == @count_at(items.size)
  claim every index, item in result { identical(item, items[@position_at(items.size, index)]) }

  picked = @resolve(items.size)
  List.filled_by(picked.count, index => items[picked.first + index * picked.step])
}

fn narrow(number: Integer) -> Int { number.to_int() else panic("it's no larger than the length") }

spec fn picks_in_turn(run: Run, step: Integer, earlier: Slice, later: Slice, length: Int) -> Bool {
  every index in 0..run.count.at(length) {
    position = run.first.at(length) + index * step.value()
    0 <= position < length
      and position
        == earlier.position_at(length, later.position_at(earlier.count_at(length), index))
  }
}

proof fn nested_positions(run: Run, step: Integer, earlier: Slice, later: Slice, length: Int) {
  require length >= 0, step.value() == earlier.step.value() * later.step.value()
  require compose.is_chain_at(run, earlier.by_length, earlier.step, later.by_length, length)
  claim picks_in_turn(run, step, earlier, later, length)

  kept = earlier.count_at(length)
  prove every index in 0..run.count.at(length) { 0 <= later.position_at(kept, index) < kept }
  prove every index in 0..run.count.at(length) {
    run.first.at(length) + index * step.value()
      == earlier.position_at(length, later.position_at(kept, index))
  }
}
