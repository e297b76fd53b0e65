// Selections such as "all but the last three" or "every second one backward", which combine into
// one value before the sequence's length is known.

pub module

part reader

import big { Integer }
import ./core/cases { Cases, Run }
import ./core/compose
import ./core/describe
import ./core/holding
import ./core/numbers { Whole, one }
import ./core/positions
import ./core/settling
import ./core/stride
import ./core/window

pub type Distance = window.Distance
pub type End = window.End
pub type Length = positions.Length
pub type Positions = positions.Positions
pub type Step = positions.Step

// `:unbounded` means that the longer the input is, the more items any reader has to keep.
pub type HoldBack = at_most(Length) | unbounded

// A selection from a sequence of any length.
pub type Slice { by_length: Cases, step: Integer }
  claim @step.value() != 0
  claim every n: Whole {
    if n.value >= 0 { 0 <= @count_at(n.value) <= n.value }
  }
  // No position is out of bounds, at any length.
  claim every n: Whole {
    if n.value >= 0 {
      every index in 0..@count_at(n.value) { 0 <= @position_at(n.value, index) < n.value }
    }
  }

// How many items the slice picks from a sequence of this length.
pub spec fn Slice.count_at(self, length: Int) -> Int { @by_length.at(length).count.at(length) }

// Where its item number `index` is, in a sequence of this length.
pub spec fn Slice.position_at(self, length: Int, index: Int) -> Int {
  @by_length.at(length).first.at(length) + index * @step.value()
}

// Python's `[start:stop:step]`. A negative index counts from the back, and one that's left out is
// the end that the step leaves from or heads for.
pub fn Slice.new(start: Int? = none, stop: Int? = none, step: Step = 1) -> Slice {
  claim every n: Whole {
    if n.value >= 0 {
      result.walks(n.value, start_at(start, step, n.value), stop_at(stop, step, n.value), step)
    }
  }

  span = if step > 0 {
    Slice.between(
      start.map(window.before_item) else :front(0),
      stop.map(window.before_item) else :back(0),
    )
  } else {
    Slice.between(
      stop.map(window.after_item) else :front(0),
      start.map(window.after_item) else :back(0),
    )
  }

  span.then(Slice.stride(step))
}

pub spec fn start_at(start: Int?, step: Int, length: Int) -> Int {
  index = start else return if step > 0 { 0 } else { length - 1 }
  clamped_index(index, step, length)
}

pub spec fn stop_at(stop: Int?, step: Int, length: Int) -> Int {
  index = stop else return if step > 0 { length } else { -1 }
  clamped_index(index, step, length)
}

pub spec fn clamped_index(index: Int, step: Int, length: Int) -> Int {
  from_front = if index < 0 { index + length } else { index }
  if step > 0 { max(0, min(from_front, length)) } else { max(-1, min(from_front, length - 1)) }
}

// The items between two ends, as in `Slice.between(:front(1), :back(3))`.
pub fn Slice.between(start: End, stop: End) -> Slice {
  claim every n: Whole {
    if n.value >= 0 {
      result.count_at(n.value) == max(stop.at(n.value) - start.at(n.value), 0)
        and every index in 0..result.count_at(n.value) {
          result.position_at(n.value, index) == start.at(n.value) + index
        }
    }
  }

  Slice { by_length: window.between(start, stop), step: one }
}

// Every item whose distance from the first is a multiple of `step`. A negative step starts at the
// last item, and goes backward.
fn Slice.stride(step: Step) -> Slice {
  claim every n: Whole {
    if n.value >= 0 {
      if step > 0 {
        result.walks(n.value, 0, n.value, step)
      } else {
        result.walks(n.value, n.value - 1, -1, step)
      }
    }
  }

  prove every n: Whole { n.value < 0 or stride.stays_inside(step, n.value) } by {
    stride.counts_steps(step, n.value)
  }

  Slice { by_length: stride.by_step(step), step: Integer.from_int(step) }
}

// At this length, the slice picks `start`, `start + step` and so on, until it reaches `stop`.
pub spec fn Slice.walks(self, length: Int, start: Int, stop: Int, step: Int) -> Bool {
  count = @count_at(length)
  not is_short_of(start + count * step, stop, step) and every index in 0..count {
    @position_at(length, index) == start + index * step
      and is_short_of(start + index * step, stop, step)
  }
}

pub spec fn is_short_of(position: Int, stop: Int, step: Int) -> Bool {
  if step > 0 { position < stop } else { position > stop }
}

// What `next` picks from the items that this picks.
pub fn Slice.then(self, next: Slice) -> Slice {
  // For every length, it picks exactly the positions that the two would pick in turn.
  claim result.is_chain(self, next)

  by_length = compose.chain(@by_length, @step, next.by_length)
  step = @step.mul(next.step)
  prove every n: Whole {
    n.value < 0 or picks_in_turn(by_length.at(n.value), step, self, next, n.value)
  } by {
    nested_positions(by_length.at(n.value), step, self, next, n.value)
  }

  Slice { by_length, step }
}

pub spec fn Slice.is_chain(self, earlier: Slice, later: Slice) -> Bool {
  every n: Whole {
    if n.value >= 0 {
      kept = earlier.count_at(n.value)
      @count_at(n.value) == later.count_at(kept) and every index in 0..@count_at(n.value) {
        @position_at(n.value, index) == earlier.position_at(n.value, later.position_at(kept, index))
      }
    }
  }
}

// The same items in the opposite order.
pub fn Slice.reversed(self) -> Slice {
  claim every n: Whole {
    if n.value >= 0 {
      count = @count_at(n.value)
      result.count_at(n.value) == count and every index in 0..count {
        result.position_at(n.value, index) == @position_at(n.value, count - 1 - index)
      }
    }
  }

  @step_by(-1)
}

// `step_by(2)` keeps every second item from the first, and `step_by(-2)` goes backward from the
// last.
pub fn Slice.step_by(self, step: Step) -> Slice { @then(Slice.stride(step)) }

// These four keep or drop all the items if there are fewer than `count`.
pub fn Slice.first(self, count: Length) -> Slice { @then(Slice.between(:front(0), :front(count))) }
pub fn Slice.last(self, count: Length) -> Slice { @then(Slice.between(:back(count), :back(0))) }

pub fn Slice.drop_first(self, count: Length) -> Slice {
  @then(Slice.between(:front(count), :back(0)))
}

pub fn Slice.drop_last(self, count: Length) -> Slice {
  @then(Slice.between(:front(0), :back(count)))
}

// Returns the positions that this picks from a sequence of `length` items.
pub fn Slice.resolve(self, length: Length) -> Positions {
  claim never panics except ["deep recursion"]
  claim result.count == @count_at(length)
  claim every index in 0..result.count { result.at(index) == @position_at(length, index) }

  // No resolved position is out of bounds.
  claim every index in 0..result.count { 0 <= result.at(index) < length }

  n = Integer.from_int(length)
  run = @by_length.list[@by_length.find(n)].run
  count = narrow(run.count.evaluate(n))
  if count == 0 { return positions.nowhere }

  prove 0 <= @position_at(length, 0) < length
  prove count == 1 or 0 <= @position_at(length, 1) < length

  // With one position the step means nothing, and it may be too large for an Int.
  step = if count == 1 { 1 } else { narrow(@step) }
  positions.evenly_spaced(narrow(run.first.evaluate(n)), step, count)
}

// Returns a copy of the items that this picks.
pub fn Slice.pick<T: Copy>(self, items: [T]) -> List<T> {
  claim result.size == @count_at(items.size)
  claim every index, item in result { identical(item, items[@position_at(items.size, index)]) }

  picked = @resolve(items.size)
  List.filled_by(picked.count, index => items[picked.first + index * picked.step])
}

// Whether all sufficiently long sequences give the same positions. That's true of the first five
// items, but not of the last five.
pub fn Slice.is_independent_of_length(self) -> Bool {
  // It says so only when no sufficiently long input could change the selection.
  claim if result {
    any from: Whole { @is_settled_from(from.value) }
  }

  settled = settling.settled_from(@by_length)
  prove if settled is some(from) { @is_settled_from(Whole { value: from.value() }.value) }

  settled is not none
}

// Returns the least length from which the positions stay the same, so that a reader can stop there.
// It's none if there's no such length, or if it's too large for an Int.
pub fn Slice.settles_at(self) -> Length? {
  // No longer input changes the selection, and one that's an item shorter does.
  claim if result is some(from) { @is_settled_from(from) }
  claim if result is some(from) { from == 0 or not @picks_alike(from - 1, from) }

  settled = try settling.settled_from(@by_length)
  least = try settled.to_int()
  prove @position_at(least, 0) == @by_length.at(least).first.at(least)
  prove @position_at(least - 1, 0) == @by_length.at(least - 1).first.at(least - 1)

  least
}

pub spec fn Slice.is_settled_from(self, from: Int) -> Bool {
  from >= 0 and every n: Whole { n.value < from or @picks_alike(n.value, from) }
}

pub spec fn Slice.picks_alike(self, length: Int, other_length: Int) -> Bool {
  @count_at(length) == @count_at(other_length) and every index in 0..@count_at(length) {
    @position_at(length, index) == @position_at(other_length, index)
  }
}

// Returns how many items a reader needs room for, if it sees each item once, hands the selection on
// in order, and learns the length only at the end. That's always enough, and usually the least
// possible. README.md says when it's more.
pub fn Slice.hold_back(self) -> HoldBack {
  // A selection that grows for good piles up, unless it's known from the start how it begins.
  run = @by_length.last().run
  if run.count.trend > 0 and not run.first.terms.is_empty() { return :unbounded }

  var most = 0
  for stage in @stages() { most = max(most, stage.most_held) }
  :at_most(most)
}

// How many ranges of lengths this tells apart. Its size, and the time to chain it, grow with that.
pub fn Slice.case_count(self) -> Size { @by_length.list.size }

// Shows a line for each case, such as "3 <= n: first n - 3, step 1, count 3".
pub Slice is Shown {
  fn text(self) -> Text { describe.lines(@by_length, @step).join("\n") }
}

fn Slice.stages(self) -> List<holding.Stage> {
  holding.stages(@by_length, length => @resolve(length))
}

fn narrow(number: Integer) -> Int { number.to_int() else panic("it's no larger than the length") }

spec fn picks_in_turn(run: Run, step: Integer, earlier: Slice, later: Slice, length: Int) -> Bool {
  every index in 0..run.count.at(length) {
    position = run.first.at(length) + index * step.value()
    0 <= position < length
      and position
        == earlier.position_at(length, later.position_at(earlier.count_at(length), index))
  }
}

proof fn nested_positions(run: Run, step: Integer, earlier: Slice, later: Slice, length: Int) {
  require length >= 0, step.value() == earlier.step.value() * later.step.value()
  require compose.is_chain_at(run, earlier.by_length, earlier.step, later.by_length, length)
  claim picks_in_turn(run, step, earlier, later, length)

  kept = earlier.count_at(length)
  prove every index in 0..run.count.at(length) { 0 <= later.position_at(kept, index) < kept }
  prove every index in 0..run.count.at(length) {
    run.first.at(length) + index * step.value()
      == earlier.position_at(length, later.position_at(kept, index))
  }
}
