// Why a slice with no hold-back picks the same items however many come after them.

part of slices

proof fn no_room_means_foreseeable(slice: Slice, stages: [Stage]) {
  require is_plan(slice, stages), stages.size > 0, stages[stages.size - 1].from == 0
  require every stage in stages { stage.most_held() == 0 }
  claim slice.is_foreseeable(0, longest_input)

  prove every longer in 0..=longest_input {
    every length in 0..=longer { slice.is_cut_short(length, longer) }
  } by {
    no_room_cuts_short(slice, stages[stage_of(slice, stages, length, 0)], length, longer)
  }
}

// The index of the stage that has this length, from `index` on.
spec fn stage_of(slice: Slice, stages: [Stage], length: Int, index: Int) -> Int {
  require is_plan(slice, stages), 0 <= index < stages.size
  require stages[stages.size - 1].from <= length <= stages[index].until
  claim 0 <= result < stages.size and stages[result].from <= length <= stages[result].until
  decreases stages.size - index

  if stages[index].from <= length { index } else { stage_of(slice, stages, length, index + 1) }
}

// An item that had been read, and that only the longer input picks, would have needed room.
proof fn no_room_cuts_short(slice: Slice, stage: Stage, length: Int, longer: Int) {
  require is_sound(slice, stage), stage.most_held() == 0
  require stage.from <= length <= stage.until, length <= longer <= longest_input
  claim slice.is_cut_short(length, longer)

  if stage.is_steady {
    steady_leads(slice, stage.from, length, longer)
  } else if slice.count_at(length) > 0 {
    undecided_needs_room(slice, stage, length, length, 0)
  }

  prove every index in slice.count_at(length)..slice.count_at(longer) {
    slice.position_at(longer, index) >= length
  } by {
    undecided_needs_room(slice, stage, length, longer, index)
  }
}

proof fn undecided_needs_room(slice: Slice, stage: Stage, pushed: Int, length: Int, index: Int) {
  require is_sound(slice, stage), stage.from <= pushed <= stage.until
  require pushed <= length <= longest_input, 0 <= index < slice.count_at(length)
  require not stage.is_steady or slice.count_at(pushed) <= index
  claim slice.position_at(length, index) >= pushed or stage.most_held() > 0

  position = slice.position_at(length, index)
  stage_waits(slice, stage, pushed, length)
  if stage.is_steady {
    begins_longest(slice, stage, length)
    steady_count_grows(slice, stage, stage.from, pushed)
  }

  prove covers(stage.wanted, position) and pushed - position <= stage.lag
}
