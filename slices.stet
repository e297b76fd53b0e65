// Selections such as "all but the last three" or "every second one backward", which combine into
// one value before the sequence's length is known.

pub module

import big { Integer }
import ./core/cases { Cases }
import ./core/numbers { Whole, one }
import ./core/positions
import ./core/window

pub type Distance = window.Distance
pub type End = window.End
pub type Length = positions.Length
pub type Positions = positions.Positions
pub type Step = positions.Step

// A selection from a sequence of any length.
pub type Slice { by_length: Cases, step: Integer }
  claim @step.value() != 0
  claim every n: Whole {
    if n.value >= 0 { 0 <= @count_at(n.value) <= n.value }
  }
  // No position is out of bounds, at any length.
  claim every n: Whole {
    if n.value >= 0 {
      every index in 0..@count_at(n.value) { 0 <= @position_at(n.value, index) < n.value }
    }
  }

// How many items the slice picks from a sequence of this length.
pub spec fn Slice.count_at(self, length: Int) -> Int { @by_length.at(length).count.at(length) }

// Where its item number `index` is, in a sequence of this length.
pub spec fn Slice.position_at(self, length: Int, index: Int) -> Int {
  @by_length.at(length).first.at(length) + index * @step.value()
}

// The items between two ends, as in `Slice.between(:front(1), :back(3))`.
pub fn Slice.between(start: End, stop: End) -> Slice {
  claim every n: Whole {
    if n.value >= 0 {
      result.count_at(n.value) == max(stop.at(n.value) - start.at(n.value), 0)
        and every index in 0..result.count_at(n.value) {
          result.position_at(n.value, index) == start.at(n.value) + index
        }
    }
  }

  Slice { by_length: window.between(start, stop), step: one }
}

// Returns the positions that this picks from a sequence of `length` items.
pub fn Slice.resolve(self, length: Length) -> Positions {
  claim never panics except ["deep recursion"]
  claim result.count == @count_at(length)
  claim every index in 0..result.count { result.at(index) == @position_at(length, index) }

  // No resolved position is out of bounds.
  claim every index in 0..result.count { 0 <= result.at(index) < length }

  n = Integer.from_int(length)
  run = @by_length.list[@by_length.find(n)].run
  count = narrow(run.count.evaluate(n))
  if count == 0 { return positions.nowhere }

  prove 0 <= @position_at(length, 0) < length
  prove count == 1 or 0 <= @position_at(length, 1) < length

  // With one position the step means nothing, and it may be too large for an Int.
  step = if count == 1 { 1 } else { narrow(@step) }
  positions.evenly_spaced(narrow(run.first.evaluate(n)), step, count)
}

// Returns a copy of the items that this picks.
pub fn Slice.pick<T: Copy>(self, items: [T]) -> List<T> {
  claim result.size == @count_at(items.size)
  claim every index, item in result { identical(item, items[@position_at(items.size, index)]) }

  picked = @resolve(items.size)
  List.filled_by(picked.count, index => items[picked.first + index * picked.step])
}

fn narrow(number: Integer) -> Int { number.to_int() else panic("it's no larger than the length") }
