// Works out which items a one-pass reader has to keep, while it doesn't know the length.

import ./cases { Cases }
import ./landmarks { landmarks }
import ./positions { Length, Positions }
import ./settling
import ./spread { Spread, widened }

// What a reader does while the number of items that it has read is in one case's range.
pub data Stage {
  // The most items that it has read in this stage.
  until: Length,
  // Has every position that's picked at a length in this stage or a later one.
  wanted: Spread?,
  // It keeps an item only while that's among the last `lag` that it read.
  lag: Length,
  // Whether more input can only add to the end of the selection, so that it's safe to hand it on.
  is_steady: Bool,
  most_held: Length,
}

pub fn Stage.wants(self, position: Length) -> Bool {
  @wanted is some(wanted) and wanted.has(position)
}

// Returns the stages from last to first. They cover every length that an Int can hold.
pub fn stages(by_length: Cases, resolve: fn(Length) -> Positions) -> List<Stage> {
  // A selection can be handed on as soon as it has settled, even in the middle of a case.
  var ranges = copy by_length
  if settling.settled_from(by_length) is some(from) { ranges.set_from(from, by_length.last().run) }

  var until = Int.max_value(), found = List<Stage>()
  longest = resolve(until)
  var future = Future { longest, next: longest }
  for index, case in reverse ranges.list {
    invariant index == 0 or min(ranges.list[index - 1].from.value(), Int.max_value()) <= until

    from = case.from.to_int() else continue
    lengths = landmarks(case.run, from, until)
    found.push(future.go_back(lengths.map(length => Sample { length, picked: resolve(length) })))
    until = from - 1
  }

  found
}

data Sample { length: Length, picked: Positions }

// What's picked at all the lengths from some length on.
type Future {
  // The selections at the shortest and the longest of those lengths.
  next: Positions,
  longest: Positions,
  wanted: Spread? = none,
  is_steady: Bool = true,
}

// Takes in the case that comes just before, and returns its stage.
fn Future.go_back(edit self, samples: [Sample]) -> Stage {
  for _, sample in reverse samples {
    @is_steady = @is_steady and starts_with(@next, sample.picked)
    @next = sample.picked
  }

  until = samples[samples.size - 1].length
  var lag = 0, oldest = until
  for _, sample in reverse samples {
    @wanted = widened(@wanted, sample.picked)
    undecided = if @is_steady {
      lowest_from(@longest, sample.picked.count)
    } else {
      @wanted?.lowest
    }

    if undecided is some(position) {
      lag = max(lag, sample.length - position)
      oldest = min(oldest, position)
    }
  }

  most_held = @wanted.map(wanted => wanted.most_within(oldest, until, lag)) else 0
  Stage { until, wanted: @wanted, lag, is_steady: @is_steady, most_held }
}

fn starts_with(picked: Positions, start: Positions) -> Bool {
  start.count <= picked.count
    and every index in 0..min(start.count, 2) { picked.get(index) == start.get(index) }
}

// The lowest position of the items from number `index` on.
fn lowest_from(picked: Positions, index: Length) -> Length? {
  min(try picked.get(index), try picked.get(picked.count - 1))
}
