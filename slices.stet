// Selections such as "all but the last three" or "every second one backward", which combine into
// one value before the sequence's length is known.

pub module

part fetch, fetch_terms, holding, meaning, reader
part proofs/chaining, proofs/fetching, proofs/foresight
part proofs/plan, proofs/reading, proofs/sampling, proofs/selection

import big { Integer }
import ./core/cases { Cases, Run, case_applies, is_regular_at }
import ./core/compose
import ./core/describe
import ./core/landmarks {
  are_landmarks, backward_growth_moves_start, landmark_above, landmark_below, landmarks, mark_above,
  mark_below, start_stays_on_grid,
}
import ./core/numbers { Whole, as_whole, is_multiple, one }
import ./core/pages as paging { Pages, count_on_page }
import ./core/positions { longest_input }
import ./core/queues { Queues, items_of, too_many_items }
import ./core/quotient { Quotient }
import ./core/settling
import ./core/spread {
  Spread, covered_is_picked, covers, includes, inclusion_carries, lies_on, widened,
}
import ./core/stock { Stock }
import ./core/stride
import ./core/window

pub type Distance = window.Distance
pub type End = window.End
pub type Length = positions.Length
pub type PageSize = paging.PageSize
pub type Positions = positions.Positions
pub type Refusal = paging.Refusal
pub type Step = positions.Step

// `:unbounded` means that the longer the input is, the more items any reader has to keep.
pub type HoldBack = at_most(Length) | unbounded

// A selection from a sequence of any length.
pub type Slice { by_length: Cases, step: Integer }
  claim @step.value() != 0
  claim @by_length.is_regular(@step.value())
  claim every n: Whole {
    if n.value >= 0 { 0 <= @count_at(n.value) <= n.value }
  }
  // No position is out of bounds, at any length.
  claim every n: Whole {
    if n.value >= 0 {
      every index in 0..@count_at(n.value) { 0 <= @position_at(n.value, index) < n.value }
    }
  }

// How many items the slice picks from a sequence of this length.
pub spec fn Slice.count_at(self, length: Int) -> Int { @by_length.at(length).count.at(length) }

// Where its item number `index` is, in a sequence of this length.
pub spec fn Slice.position_at(self, length: Int, index: Int) -> Int {
  @by_length.at(length).first.at(length) + index * @step.value()
}

// Python's `[start:stop:step]`. A negative index counts from the back, and one that's left out is
// the end that the step leaves from or heads for.
pub fn Slice.new(start: Int? = none, stop: Int? = none, step: Step = 1) -> Slice {
  claim never panics except ["deep recursion"]
  claim terminates
  claim every n: Whole {
    if n.value >= 0 {
      result.walks(n.value, start_at(start, step, n.value), stop_at(stop, step, n.value), step)
    }
  }

  span = if step > 0 {
    Slice.between(
      start.map(window.before_item) else :front(0),
      stop.map(window.before_item) else :back(0),
    )
  } else {
    Slice.between(
      stop.map(window.after_item) else :front(0),
      start.map(window.after_item) else :back(0),
    )
  }

  span.then(Slice.stride(step))
}

// The items between two ends, as in `Slice.between(:front(1), :back(3))`.
pub fn Slice.between(start: End, stop: End) -> Slice {
  claim never panics except ["deep recursion"]
  claim terminates
  claim every n: Whole {
    if n.value >= 0 {
      result.count_at(n.value) == max(stop.at(n.value) - start.at(n.value), 0)
        and every index in 0..result.count_at(n.value) {
          result.position_at(n.value, index) == start.at(n.value) + index
        }
    }
  }

  Slice { by_length: window.between(start, stop), step: one }
}

// Python's `[::step]`.
fn Slice.stride(step: Step) -> Slice {
  claim every n: Whole {
    if n.value >= 0 {
      if step > 0 {
        result.walks(n.value, 0, n.value, step)
      } else {
        result.walks(n.value, n.value - 1, -1, step)
      }
    }
  }

  Slice { by_length: stride.by_step(step), step: Integer.from_int(step) }
}

// What `next` picks from the items that this picks.
pub fn Slice.then(self, next: Slice) -> Slice {
  claim never panics except ["deep recursion"]
  claim terminates

  // For every length, it picks exactly the positions that the two would pick in turn.
  claim result.is_chain(self, next)

  by_length = compose.chain(@by_length, @step, next.by_length)
  step = @step.mul(next.step)
  prove every n: Whole {
    n.value < 0 or picks_in_turn(by_length.at(n.value), step, self, next, n.value)
  } by {
    nested_positions(by_length.at(n.value), step, self, next, n.value)
  }

  Slice { by_length, step }
}

// The same items in the opposite order.
pub fn Slice.reversed(self) -> Slice {
  claim every n: Whole {
    if n.value >= 0 {
      count = @count_at(n.value)
      result.count_at(n.value) == count and every index in 0..count {
        result.position_at(n.value, index) == @position_at(n.value, count - 1 - index)
      }
    }
  }

  @step_by(-1)
}

// `step_by(2)` keeps every second item from the first, and `step_by(-2)` goes backward from the
// last.
pub fn Slice.step_by(self, step: Step) -> Slice { @then(Slice.stride(step)) }

// These four keep or drop all the items if there are fewer than `count`.
pub fn Slice.first(self, count: Length) -> Slice { @then(Slice.between(:front(0), :front(count))) }
pub fn Slice.last(self, count: Length) -> Slice { @then(Slice.between(:back(count), :back(0))) }

pub fn Slice.drop_first(self, count: Length) -> Slice {
  @then(Slice.between(:front(count), :back(0)))
}

pub fn Slice.drop_last(self, count: Length) -> Slice {
  @then(Slice.between(:front(0), :back(count)))
}

// Returns the positions that this picks from a sequence of `length` items.
pub fn Slice.resolve(self, length: Length) -> Positions {
  claim never panics except ["deep recursion"]
  claim result.count == @count_at(length)
  claim every index in 0..result.count { result.at(index) == @position_at(length, index) }

  claim result.count <= 1 or result.step == @step.value()

  // No resolved position is out of bounds.
  claim every index in 0..result.count { 0 <= result.at(index) < length }

  n = Integer.from_int(length)
  run = @by_length.list[@by_length.find(n)].run
  count = narrow(run.count.evaluate(n))
  if count == 0 { return positions.nowhere }

  prove 0 <= @position_at(length, 0) < length
  prove count == 1 or 0 <= @position_at(length, 1) < length

  // With one position the step means nothing, and it may be too large for an Int.
  step = if count == 1 { 1 } else { narrow(@step) }
  positions.evenly_spaced(narrow(run.first.evaluate(n)), step, count)
}

// Returns a copy of the items that this picks.
pub fn Slice.pick<T: Copy>(self, items: [T]) -> List<T> {
  claim result.size == @count_at(items.size)
  claim every index, item in result { identical(item, items[@position_at(items.size, index)]) }

  picked = @resolve(items.size)
  List.filled_by(picked.count, index => items[picked.first + index * picked.step])
}

// Whether all sufficiently long sequences give the same positions. That's true of the first five
// items, but not of the last five.
pub fn Slice.is_independent_of_length(self) -> Bool {
  claim never panics except ["deep recursion"]
  claim terminates

  // It says so only when no sufficiently long input could change the selection.
  claim if result {
    any from: Whole { @is_settled_from(from.value) }
  }

  settled = settling.settled_from(@by_length)
  prove if settled is some(from) { @is_settled_from(as_whole(from.value())) }

  settled is not none
}

// Returns the least length from which the positions stay the same, so that a reader can stop there.
// It's none if there's no such length, or if it's too large for an Int.
pub fn Slice.settles_at(self) -> Length? {
  claim never panics except ["deep recursion"]
  claim terminates

  // No longer input changes the selection, and one that's an item shorter does.
  claim if result is some(from) { @is_settled_from(from) }
  claim if result is some(from) { from == 0 or not @picks_alike(from - 1, from) }

  settled = try settling.settled_from(@by_length)
  least = try settled.to_int()
  prove @position_at(least, 0) == @by_length.at(least).first.at(least)

  least
}

// Returns how many items a reader needs room for, if it sees each item once, hands the selection on
// in order, and learns the length only at the end. That's always enough, and usually the least
// possible. README.md says when it's more.
pub fn Slice.hold_back(self) -> HoldBack {
  claim never panics except ["deep recursion"]
  claim terminates
  claim if result is :at_most(room) {
    every stage in @stages() { stage.most_held() <= room }
  }

  claim if result is :at_most(0) { @is_foreseeable(0, longest_input) }

  // A selection that grows for good piles up, unless it's known from the start how it begins.
  run = @by_length.last().run
  if run.count.trend > 0 and not run.first.terms.is_empty() { return :unbounded }

  var most = 0
  for stage in @stages() { most = max(most, stage.most_held()) }
  prove if most == 0 { @is_foreseeable(0, longest_input) } by {
    no_room_means_foreseeable(self, @stages())
  }

  :at_most(most)
}

// How many ranges of lengths this tells apart. Its size, and the time to chain it, grow with that,
// and also with the number of steps that were chained.
pub fn Slice.case_count(self) -> Size { @by_length.list.size }

// Shows a line for each case, such as "3 <= n: first n - 3, step 1, count 3".
pub Slice is Shown {
  fn text(self) -> Text { describe.lines(@by_length, @step).join("\n") }
}

fn narrow(number: Integer) -> Int { number.to_int() else panic("it's no larger than the length") }
