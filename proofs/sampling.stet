// Why a stage that allows for the selections at its landmarks is sound at every length.

part of slices

// The run gives the slice's selection at this length.
spec fn describes_at(slice: Slice, run: Run, length: Int) -> Bool {
  is_regular_at(run, slice.step.value(), length)
    and run.count.at(length) == slice.count_at(length)
    and (slice.count_at(length) == 0 or run.first.at(length) == slice.position_at(length, 0))
}

spec fn describes(slice: Slice, run: Run, from: Int, until: Int) -> Bool {
  opaque

  every length in from..=until { describes_at(slice, run, length) }
}

// `future` sums up all the lengths from `from` on.
spec fn is_future(slice: Slice, future: Future, from: Int) -> Bool {
  resolves_to(slice, longest_input, future.longest)
    and resolves_to(slice, min(from, longest_input), future.next)
    and is_wanted_from(slice, future.wanted, from)
    and (not future.is_steady
      or (is_steady_from(slice, from) and lies_on(future.wanted, future.longest)))
}

// All that `go_back` makes sure of, which is only about the samples.
spec fn went_back(later: Future, samples: [Sample], future: Future, stage: Stage) -> Bool {
  made_room(later, samples, future, stage)
    and future.next == samples[0].picked
    and future.longest == later.longest
    and (not stage.is_steady or (later.is_steady and lead_up_to(samples, later.next)))
}

// The stage spans the samples, and allows for each of them and for all that was wanted later.
spec fn made_room(later: Future, samples: [Sample], future: Future, stage: Stage) -> Bool {
  samples.size > 0
    and stage.from == samples[0].length
    and stage.until == samples[samples.size - 1].length
    and stage.wanted == future.wanted
    and stage.is_steady == future.is_steady
    and includes(future.wanted, later.wanted)
    and (every sample in samples { allows_for(future, sample, stage.lag, stage.oldest) })
    and if stage.is_steady {
      lies_on(future.wanted, future.longest)
    } else {
      is_reached(later.wanted, stage.until - stage.lag) and is_reached(stage.wanted, stage.oldest)
    }
}

// Each sample's selection is how the later ones begin, and how `next` does.
spec fn lead_up_to(samples: [Sample], next: Positions) -> Bool {
  every j in 0..samples.size {
    next.begins_with(samples[j].picked)
      and every i in 0..j { samples[j].picked.begins_with(samples[i].picked) }
  }
}

// What the sample picks is wanted, and what it leaves undecided is recent enough to be kept.
spec fn allows_for(future: Future, sample: Sample, lag: Int, oldest: Int) -> Bool {
  opaque

  (every index in 0..sample.picked.count { covers(future.wanted, sample.picked.at(index)) })
    and if future.is_steady {
      every index in sample.picked.count..future.longest.count {
        max(sample.length - lag, oldest) <= future.longest.at(index)
      }
    } else {
      every index in 0..sample.picked.count { sample.length - lag <= sample.picked.at(index) }
    }
}

proof fn case_describes(slice: Slice, ranges: Cases, index: Int, from: Int, until: Int) {
  require every n: Whole {
    n.value < 0 or describes_at(slice, ranges.at(n.value), n.value)
  }

  require 0 <= index < ranges.list.size, from == ranges.list[index].from.value()
  require index + 1 == ranges.list.size or until < ranges.list[index + 1].from.value()
  claim describes(slice, ranges.list[index].run, from, until)

  prove every length in from..=until { describes_at(slice, ranges.list[index].run, length) } by {
    case_applies(ranges.list, index, as_whole(length))
  }
}

proof fn future_is_ready(slice: Slice, future: Future, from: Int) {
  require is_future(slice, future, from), from >= 0
  claim not future.is_steady or future.longest.begins_with(future.next)
}

// The stage allows for the selection at this one length.
spec fn is_met_at(slice: Slice, stage: Stage, length: Int) -> Bool {
  opaque

  is_wanted_at(slice, stage.wanted, length)
    and if stage.is_steady {
      leads_to(slice, stage.from, length)
        and leads_to(slice, length, stage.until)
        and is_recent(slice, stage, length, longest_input)
    } else {
      is_recent(slice, stage, length, length)
    }
}

spec fn is_met_at_landmarks(slice: Slice, stage: Stage, run: Run, marks: [Int]) -> Bool {
  describes(slice, run, stage.from, stage.until)
    and are_landmarks(marks, run, stage.from, stage.until)
    and (not stage.is_steady or leads_to(slice, stage.until, longest_input))
    and marks.has(stage.from)
    and marks.has(stage.until)
    and every mark in marks {
      stage.from <= mark <= stage.until and is_met_at(slice, stage, mark)
    }
}

// The stage is met at its landmarks, and so at every length between them. With what's known of the
// later lengths, that makes it sound.
proof fn samples_suffice(
  slice: Slice,
  run: Run,
  marks: [Int],
  samples: [Sample],
  later: Future,
  future: Future,
  stage: Stage,
) {
  require went_back(later, samples, future, stage), is_future(slice, later, stage.until + 1)
  require describes(slice, run, stage.from, stage.until),
    are_landmarks(marks, run, stage.from, stage.until)
  require marks.size == samples.size,
    every i in 0..marks.size {
      marks[i] == samples[i].length
        and stage.from <= marks[i] <= stage.until
        and resolves_to(slice, marks[i], samples[i].picked)
    }

  claim is_sound(slice, stage) and is_future(slice, future, stage.from)

  (first, last) = (samples[0], samples[samples.size - 1])
  prove every i in 0..marks.size { is_met_at(slice, stage, marks[i]) } by {
    prove not stage.is_steady
      or (samples[i].picked.begins_with(first.picked)
        and last.picked.begins_with(samples[i].picked))
    sample_is_met(slice, stage, future, samples[i])
  }

  prove every length in stage.from..=stage.until { is_met_at(slice, stage, length) } by {
    met_between(slice, stage, run, marks, length)
  }

  wanted_from_here(slice, stage, later.wanted)
  if stage.is_steady {
    steady_from_here(slice, stage, run)
    steady_waits(slice, stage)
    only_picked_are_wanted(slice, stage.wanted, future.longest)
    if slice.step.value() < 0 { backward_stage_is_level(slice, stage, run, marks) }
    sample_is_met(slice, stage, future, first)
  } else {
    unsteady_waits(slice, stage, later.wanted)
  }
}

proof fn sample_is_met(slice: Slice, stage: Stage, future: Future, sample: Sample) {
  require allows_for(future, sample, stage.lag, stage.oldest)
  require stage.wanted == future.wanted, stage.is_steady == future.is_steady
  require resolves_to(slice, sample.length, sample.picked),
    resolves_to(slice, longest_input, future.longest)
  require not stage.is_steady
    or (leads_to(slice, stage.from, sample.length) and leads_to(slice, sample.length, stage.until))
  claim is_met_at(slice, stage, sample.length)
  claim if stage.is_steady {
    every index in slice.count_at(sample.length)..slice.count_at(longest_input) {
      stage.oldest <= slice.position_at(longest_input, index)
    }
  }

  same_positions(slice, sample.length, sample.picked)
  same_positions(slice, longest_input, future.longest)
}

// Within a case, the count goes one way, and is either always 0 or never.
proof fn described(slice: Slice, run: Run, from: Int, until: Int, length: Int) {
  require describes(slice, run, from, until), 0 <= from <= length <= until
  claim describes_at(slice, run, length) and slice.count_at(length) >= 0
  claim (slice.count_at(length) == 0) == (slice.count_at(from) == 0)
  claim min(slice.count_at(from), slice.count_at(until))
    <= slice.count_at(length)
    <= max(slice.count_at(from), slice.count_at(until))

  unfold describes(slice, run, from, until)
  follows_trend(run.count, from, length)
  follows_trend(run.count, length, until)
}

proof fn follows_trend(count: Quotient, length: Int, longer: Int) {
  require length <= longer
  claim count.trend < 0 or count.at(length) <= count.at(longer)
  claim count.trend > 0 or count.at(length) >= count.at(longer)
}

// Like `trails`, in the slice's own terms.
spec fn ends_trail(slice: Slice, shorter: Int, longer: Int) -> Bool {
  slice.count_at(shorter) > 0
    and slice.count_at(longer) > 0
    and 0 <= slice.position_at(longer, 0) - slice.position_at(shorter, 0) <= longer - shorter
    and 0 <= last_at(slice, longer) - last_at(slice, shorter) <= longer - shorter
}

// Each end of the selection lies between where it is at two landmarks, which the stage allows for.
proof fn met_between(slice: Slice, stage: Stage, run: Run, marks: [Int], length: Int) {
  require is_met_at_landmarks(slice, stage, run, marks), stage.from <= length <= stage.until
  claim is_met_at(slice, stage, length)

  (from, until, step) = (stage.from, stage.until, slice.step.value())
  described(slice, run, from, until, length)
  described(slice, run, from, until, until)
  if slice.count_at(length) == 0 {
    unfold is_met_at(slice, stage, until)
    return
  }

  landmark_below(marks, run, step, from, until, length)
  landmark_above(marks, run, step, from, until, length)
  (below, above) = (mark_below(run, from, length), mark_above(run, until, length))
  described(slice, run, from, until, below)
  described(slice, run, from, until, above)
  wanted_between(slice, stage, run, marks, below, length, above)
  if stage.is_steady {
    steady_between(slice, stage, run, below, length, above)
  } else {
    recent_between(slice, stage, length, above)
  }
}

proof fn ends_are_wanted(slice: Slice, stage: Stage, length: Int) {
  require is_met_at(slice, stage, length), slice.count_at(length) > 0
  claim covers(stage.wanted, slice.position_at(length, 0))
    and covers(stage.wanted, last_at(slice, length))
  claim if stage.wanted is some(known) and slice.count_at(length) > 1 {
    is_multiple(slice.step.value(), known.spacing)
  }

  if stage.wanted is some(known) and slice.count_at(length) > 1 {
    prove covers(stage.wanted, slice.position_at(length, 1))
  }
}

// The landmarks around the length bound its positions, and all of them together space them.
proof fn wanted_between(
  slice: Slice,
  stage: Stage,
  run: Run,
  marks: [Int],
  below: Int,
  length: Int,
  above: Int,
) {
  require is_met_at_landmarks(slice, stage, run, marks), stage.from <= length <= stage.until
  require marks.has(below), ends_trail(slice, below, length)
  require marks.has(above), ends_trail(slice, length, above)
  claim is_wanted_at(slice, stage.wanted, length)

  (from, until, step) = (stage.from, stage.until, slice.step.value())
  described(slice, run, from, until, length)
  described(slice, run, from, until, until)
  ends_are_wanted(slice, stage, from)
  ends_are_wanted(slice, stage, until)
  if stage.wanted is some(known) {
    prove every mark in marks {
      is_multiple(run.first.at(mark) - known.lowest, known.spacing)
    } by {
      described(slice, run, from, until, mark)
    }

    start_stays_on_grid(marks, run, step, from, until, known.lowest, known.spacing, length)
    prove every index in 0..slice.count_at(length) {
      covers(stage.wanted, slice.position_at(length, index))
    } by {
      between_ends(slice, length, index)
    }
  }
}

proof fn recent_between(slice: Slice, stage: Stage, length: Int, above: Int) {
  require not stage.is_steady, is_met_at(slice, stage, above), ends_trail(slice, length, above)
  claim is_recent(slice, stage, length, length)

  prove above - slice.position_at(above, 0) <= stage.lag
    and above - last_at(slice, above) <= stage.lag
}

proof fn steady_between(slice: Slice, stage: Stage, run: Run, below: Int, length: Int, above: Int) {
  require stage.is_steady,
    describes(slice, run, stage.from, stage.until),
    leads_to(slice, stage.until, longest_input)
  require stage.from <= below <= length <= above <= stage.until
  require is_met_at(slice, stage, below), ends_trail(slice, below, length)
  require is_met_at(slice, stage, above), ends_trail(slice, length, above)
  require slice.count_at(above) == slice.count_at(length)
    or slice.count_at(above) != slice.count_at(stage.until)
  claim leads_to(slice, stage.from, length) and leads_to(slice, length, stage.until)
  claim is_recent(slice, stage, length, longest_input)

  unfold is_met_at(slice, stage, below)
  described(slice, run, stage.from, stage.until, length)
  prove slice.position_at(above, 0) == slice.position_at(longest_input, 0)
  if slice.count_at(above) != slice.count_at(length) {
    prove above - slice.position_at(longest_input, slice.count_at(above)) <= stage.lag
  }
}

proof fn counts_rise(slice: Slice, run: Run, from: Int, until: Int, length: Int, longer: Int) {
  require describes(slice, run, from, until), 0 <= from <= length <= longer <= until
  require slice.count_at(from) <= slice.count_at(until)
  claim slice.count_at(length) <= slice.count_at(longer)

  described(slice, run, from, until, length)
  described(slice, run, from, until, longer)
  follows_trend(run.count, from, until)
  follows_trend(run.count, length, longer)
}

// A reader releases its oldest item first, which would be wrong if a backward selection grew.
proof fn backward_stage_is_level(slice: Slice, stage: Stage, run: Run, marks: [Int]) {
  require is_met_at_landmarks(slice, stage, run, marks), stage.is_steady, slice.step.value() < 0
  claim slice.count_at(stage.from) == slice.count_at(stage.until)

  (from, until) = (stage.from, stage.until)
  described(slice, run, from, until, from)
  described(slice, run, from, until, until)
  unfold is_met_at(slice, stage, from)
  if slice.count_at(from) < slice.count_at(until) {
    backward_growth_moves_start(marks, run, slice.step.value(), from, until)
    prove every mark in marks { run.first.at(mark) == slice.position_at(until, 0) } by {
      described(slice, run, from, until, mark)
    }
  }
}

spec fn is_met_throughout(slice: Slice, stage: Stage) -> Bool {
  every length in stage.from..=stage.until { is_met_at(slice, stage, length) }
}

proof fn wanted_from_here(slice: Slice, stage: Stage, later: Spread?) {
  require is_met_throughout(slice, stage), includes(stage.wanted, later)
  require is_wanted_from(slice, later, stage.until + 1)
  claim is_wanted_from(slice, stage.wanted, stage.from)

  prove every length in stage.from..=longest_input {
    is_wanted_at(slice, stage.wanted, length)
  } by {
    if length > stage.until {
      prove every index in 0..slice.count_at(length) {
        covers(stage.wanted, slice.position_at(length, index))
      } by {
        picked_is_wanted(slice, later, stage.until + 1, length, index)
      }
    }
  }
}

proof fn picked_is_wanted(slice: Slice, wanted: Spread?, from: Int, length: Int, index: Int) {
  require is_wanted_from(slice, wanted, from), from <= length <= longest_input
  require 0 <= index < slice.count_at(length)
  claim covers(wanted, slice.position_at(length, index))
}

proof fn steady_from_here(slice: Slice, stage: Stage, run: Run) {
  require is_met_throughout(slice, stage),
    stage.is_steady,
    describes(slice, run, stage.from, stage.until)
  require is_steady_from(slice, stage.until + 1),
    leads_to(slice, stage.until, min(stage.until + 1, longest_input))
  claim is_steady_from(slice, stage.from)

  prove every longer in stage.from..=longest_input {
    every length in stage.from..=longer { leads_to(slice, length, longer) }
  } by {
    if length <= stage.until {
      unfold is_met_at(slice, stage, length)
      if longer > stage.until {
        steady_leads(slice, stage.until + 1, stage.until + 1, longer)
      } else {
        unfold is_met_at(slice, stage, longer)
        counts_rise(slice, run, stage.from, stage.until, length, longer)
      }
    }
  }
}

proof fn steady_waits(slice: Slice, stage: Stage) {
  require is_met_throughout(slice, stage), stage.is_steady, is_steady_from(slice, stage.from)
  claim waits_long_enough(slice, stage)

  prove every pushed in stage.from..=stage.until {
    every length in pushed..=longest_input { is_recent(slice, stage, pushed, length) }
  } by {
    unfold is_met_at(slice, stage, pushed)
    steady_leads(slice, stage.from, length, longest_input)
  }
}

proof fn unsteady_waits(slice: Slice, stage: Stage, later: Spread?) {
  require is_met_throughout(slice, stage), not stage.is_steady
  require is_wanted_from(slice, later, stage.until + 1), is_reached(later, stage.until - stage.lag)
  claim waits_long_enough(slice, stage)
}

proof fn only_picked_are_wanted(slice: Slice, wanted: Spread?, longest: Positions) {
  require lies_on(wanted, longest), resolves_to(slice, longest_input, longest)
  claim wants_only_picked(slice, wanted)

  prove every position: Int {
    not covers(wanted, position) or is_picked(slice, longest_input, position)
  } by {
    covered_is_picked(wanted, longest, position)
  }
}
