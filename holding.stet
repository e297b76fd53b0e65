// Works out which items a one-pass reader has to keep, while it doesn't know the length.

part of slices

// What a reader does while the number of items that it has read is in `from..=until`.
data Stage {
  from: Length,
  until: Length,
  // Has every position that's picked at a length in this stage or a later one.
  wanted: Spread?,
  // It keeps an item only while that's among the last `lag` that it read.
  lag: Length,
  // It keeps no item from before this position.
  oldest: Length,
  // Whether more input can only add to the end of the selection, so that it's safe to hand it on.
  is_steady: Bool,
}

fn Stage.wants(self, position: Length) -> Bool { spread.has(@wanted, position) }

fn Stage.most_held(self) -> Length {
  wanted = @wanted else return 0
  wanted.most_within(@oldest, @until, @lag)
}

// Returns the stages from last to first. They cover every length that an Int can hold.
fn Slice.stages(self) -> List<Stage> {
  claim is_plan(self, result) and result.size > 0 and result[result.size - 1].from == 0

  ranges = @settled_cases()
  var until = longest_input, found = List<Stage>()
  longest = @resolve(until)
  var future = Future { longest, next: longest }
  for index, case in reverse ranges.list {
    invariant until
      == if index == ranges.list.size {
        longest_input
      } else {
        min(ranges.list[index].from.value() - 1, longest_input)
      }

    // All the lengths past `until` have been planned for.
    invariant is_plan(self, found) and is_future(self, future, until + 1)
    invariant if found.last() is some(stage) {
      stage.from == until + 1
        and stage.wanted == future.wanted
        and stage.is_steady == future.is_steady
    } else {
      until == longest_input
    }

    from = case.from.to_int() else continue
    proof case_describes(self, ranges, index, from, until)
    found.push(@stage_before(edit future, case.run, from, until))
    until = from - 1
  }

  found
}

// A selection can be handed on as soon as it has settled, even in the middle of a case. So this
// has a case that begins there.
fn Slice.settled_cases(self) -> Cases {
  claim every n: Whole {
    n.value < 0 or describes_at(self, result.at(n.value), n.value)
  }

  var ranges = copy @by_length
  if settling.settled_from(@by_length) is some(from) {
    ranges.set_from(from, @by_length.last().run)
  }

  ranges
}

// Returns the stage for the case that comes just before `future`, and adds that case to it.
fn Slice.stage_before(self, edit future: Future, run: Run, from: Length, until: Length) -> Stage {
  proved require from <= until, describes(self, run, from, until)
  proved require is_future(self, future, until + 1)
  claim is_sound(self, result) and result.from == from and result.until == until
  claim is_future(self, future, from)
  claim result.wanted == future.wanted and includes(future.wanted, old future.wanted)
  claim result.is_steady == future.is_steady and (old future.is_steady or not future.is_steady)

  spec later = future
  lengths = landmarks(run, from, until)
  samples = lengths.map(length => Sample { length, picked: @resolve(length) })
  prove every sample in samples { resolves_to(self, sample.length, sample.picked) }
  proof future_is_ready(self, future, until + 1)
  stage = future.go_back(samples)
  proof samples_suffice(self, run, lengths, samples, later, future, stage)
  stage
}

data Sample { length: Length, picked: Positions }

// What's picked at all the lengths from some length on.
type Future {
  // The selections at the shortest and the longest of those lengths.
  next: Positions,
  longest: Positions,
  wanted: Spread? = none,
  is_steady: Bool = true,
}

// Takes in samples of the case that comes just before, and returns its stage.
fn Future.go_back(edit self, samples: [Sample]) -> Stage {
  proved require samples.size > 0
  proved require not @is_steady or (lies_on(@wanted, @longest) and @longest.begins_with(@next))
  claim went_back(old self, samples, self, result)

  @is_steady = @is_steady and grows_into(samples, @next)
  @next = samples[0].picked
  @make_room_for(samples)
}

// Widens what's wanted by the samples, and returns a stage that keeps all that they leave
// undecided.
fn Future.make_room_for(edit self, samples: [Sample]) -> Stage {
  proved require samples.size > 0
  proved require not @is_steady
    or (lies_on(@wanted, @longest)
      and every sample in samples { @longest.begins_with(sample.picked) })
  claim made_room(old self, samples, self, result)
  claim self == Future { ..old self, wanted: @wanted }

  (from, until) = (samples[0].length, samples[samples.size - 1].length)
  var lag = 0, oldest = until
  for index, sample in reverse samples {
    // What's wanted only widens, and in a steady stage it stays within the longest selection.
    invariant includes(@wanted, old @wanted) and (not @is_steady or lies_on(@wanted, @longest))
    invariant every i in index..samples.size { allows_for(self, samples[i], lag, oldest) }
    invariant if index < samples.size and not @is_steady {
      is_reached(old @wanted, until - lag) and is_reached(@wanted, oldest)
    }

    spec before = self
    @wanted = widened(@wanted, sample.picked)
    if @lowest_undecided(sample.picked) is some(position) {
      lag = max(lag, sample.length - position)
      oldest = min(oldest, position)
    }

    // It includes what it did before this sample, and so all that it did at the start.
    proof inclusion_carries(@wanted, before.wanted, old @wanted)
  }

  Stage { from, until, wanted: @wanted, lag, oldest, is_steady: @is_steady }
}

// The lowest position that a reader can neither hand on nor drop, at the length that picks
// `picked`.
//
// In a steady stage, every longer input's selection begins with `picked`, so those items are handed
// on. That leaves only the rest of the longest selection, which has all that the others add.
//
// In any other stage, more input could change how the selection begins, so nothing is handed on.
// The reader has to keep all that this length or a longer one picks.
fn Future.lowest_undecided(self, picked: Positions) -> Length? {
  if @is_steady { lowest_from(@longest, picked.count) } else { @wanted?.lowest }
}

// Whether each sample's selection is how the next one's begins, and the last is how `later` does.
fn grows_into(samples: [Sample], later: Positions) -> Bool {
  claim if result { lead_up_to(samples, later) }

  var next = later
  for index, sample in reverse samples {
    invariant next == if index == samples.size { later } else { samples[index].picked }

    // Comparing neighbors is enough, since a beginning of a beginning is a beginning.
    invariant lead_up_to(samples[index..], later)

    if not starts_with(next, sample.picked) { return false }
    next = sample.picked
  }

  true
}

fn starts_with(picked: Positions, start: Positions) -> Bool {
  claim result == picked.begins_with(start)

  start.count <= picked.count
    and every index in 0..min(start.count, 2) { picked.get(index) == start.get(index) }
}

// The lowest position of the items from number `index` on.
fn lowest_from(picked: Positions, index: Length) -> Length? {
  claim every later in index..picked.count { result is some(lowest) and lowest <= picked.at(later) }

  min(try picked.get(index), try picked.get(picked.count - 1))
}
