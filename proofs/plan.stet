// What it means for stages to be sound, and the facts that the other proofs draw from that.

part of slices

// The stages are sound, go from the last to some earlier one without a gap, and want less and less
// as the input grows.
spec fn is_plan(slice: Slice, stages: [Stage]) -> Bool {
  every j in 0..stages.size {
    is_sound(slice, stages[j])
      and if j == 0 {
        stages[j].until == longest_input
      } else {
        comes_before(stages[j], stages[j - 1])
      }
  }
}

spec fn comes_before(stage: Stage, next: Stage) -> Bool {
  stage.until + 1 == next.from
    and includes(stage.wanted, next.wanted)
    and (next.is_steady or not stage.is_steady)
}

spec fn is_sound(slice: Slice, stage: Stage) -> Bool {
  opaque

  claim if result { stage.from <= stage.until }

  stage.from <= stage.until
    and is_wanted_from(slice, stage.wanted, stage.from)
    and waits_long_enough(slice, stage)
    and if stage.is_steady {
      is_safe_to_hand_on(slice, stage)
    } else {
      is_reached(stage.wanted, stage.oldest)
    }
}

// Whatever an input of at least this length picks is wanted.
spec fn is_wanted_from(slice: Slice, wanted: Spread?, from: Int) -> Bool {
  opaque

  every length in from..=longest_input { is_wanted_at(slice, wanted, length) }
}

spec fn is_wanted_at(slice: Slice, wanted: Spread?, length: Int) -> Bool {
  every index in 0..slice.count_at(length) { covers(wanted, slice.position_at(length, index)) }
}

// An item that may yet be picked, and isn't certain to be, is among the last `lag` that were read.
spec fn waits_long_enough(slice: Slice, stage: Stage) -> Bool {
  opaque

  every pushed in stage.from..=stage.until {
    every length in pushed..=longest_input { is_recent(slice, stage, pushed, length) }
  }
}

spec fn is_recent(slice: Slice, stage: Stage, pushed: Int, length: Int) -> Bool {
  certain = if stage.is_steady { slice.count_at(pushed) } else { 0 }
  every index in certain..slice.count_at(length) {
    pushed - slice.position_at(length, index) <= stage.lag
  }
}

// The selection only grows at its end, and in the order that the items come.
spec fn is_safe_to_hand_on(slice: Slice, stage: Stage) -> Bool {
  is_steady_from(slice, stage.from)
    and wants_only_picked(slice, stage.wanted)
    and (slice.step.value() > 0 or slice.count_at(stage.from) == slice.count_at(stage.until))
    and every index in slice.count_at(stage.from)..slice.count_at(longest_input) {
      stage.oldest <= slice.position_at(longest_input, index)
    }
}

spec fn is_steady_from(slice: Slice, from: Int) -> Bool {
  opaque

  every longer in from..=longest_input {
    every length in from..=longer { leads_to(slice, length, longer) }
  }
}

// The selection at `longer` begins with the one at `length`.
spec fn leads_to(slice: Slice, length: Int, longer: Int) -> Bool {
  slice.count_at(length) <= slice.count_at(longer)
    and (slice.count_at(length) == 0
      or slice.position_at(length, 0) == slice.position_at(longer, 0))
}

spec fn wants_only_picked(slice: Slice, wanted: Spread?) -> Bool {
  opaque

  every position: Int {
    not covers(wanted, position) or is_picked(slice, longest_input, position)
  }
}

spec fn is_picked(slice: Slice, length: Int, position: Int) -> Bool {
  any index in 0..slice.count_at(length) { slice.position_at(length, index) == position }
}

// Nothing is wanted from before this position.
spec fn is_reached(wanted: Spread?, position: Int) -> Bool {
  known = wanted else return true
  position <= known.lowest
}

proof fn steady_leads(slice: Slice, from: Int, length: Int, longer: Int) {
  require is_steady_from(slice, from), from <= length <= longer <= longest_input
  claim leads_to(slice, length, longer)
}

// In a steady stage, a selection is how the longest input's begins.
proof fn begins_longest(slice: Slice, stage: Stage, length: Int) {
  require is_sound(slice, stage), stage.is_steady, stage.from <= length <= longest_input
  claim slice.count_at(length) <= slice.count_at(longest_input)
  claim every index in 0..slice.count_at(length) {
    slice.position_at(length, index) == slice.position_at(longest_input, index)
  }

  steady_leads(slice, stage.from, length, longest_input)
}

proof fn steady_count_grows(slice: Slice, stage: Stage, length: Int, longer: Int) {
  require is_sound(slice, stage), stage.is_steady, stage.from <= length <= longer <= longest_input
  claim slice.count_at(length) <= slice.count_at(longer)

  steady_leads(slice, stage.from, length, longer)
}

proof fn stage_wants(slice: Slice, stage: Stage, length: Int) {
  require is_sound(slice, stage), stage.from <= length <= longest_input
  claim is_wanted_at(slice, stage.wanted, length)
}

proof fn stage_waits(slice: Slice, stage: Stage, pushed: Int, length: Int) {
  require is_sound(slice, stage),
    stage.from <= pushed <= stage.until,
    pushed <= length <= longest_input
  claim is_recent(slice, stage, pushed, length)
}
