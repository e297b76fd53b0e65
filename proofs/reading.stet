// Why a reader that follows sound stages loses nothing, and keeps within its room.

part of slices

// What's true of a reader between one item and the next.
spec fn is_in_stage<T: Owned>(slice: Slice, stage: Stage, queues: Queues<T>) -> Bool {
  stage.from <= queues.pushed <= stage.until
    and loses_nothing(slice, queues)
    and keeps_to(slice, stage, queues)
}

// Each item that any longer input could pick has been released, is held, or is still to come.
spec fn loses_nothing<T: Owned>(slice: Slice, queues: Queues<T>) -> Bool {
  opaque

  (every length in queues.pushed..=longest_input { has_rest_of(slice, queues, length) })
    and every index in 0..queues.released { is_released(slice, queues, index) }
}

spec fn has_rest_of<T: Owned>(slice: Slice, queues: Queues<T>, length: Int) -> Bool {
  every index in queues.released..slice.count_at(length) {
    slice.position_at(length, index) >= queues.pushed
      or queues.holds(slice.position_at(length, index))
  }
}

// Item number `index` of the output is the one that the longest input's selection has there.
spec fn is_released<T: Owned>(slice: Slice, queues: Queues<T>, index: Int) -> Bool {
  position = slice.position_at(longest_input, index)
  0 <= position < queues.pushed
    and not queues.holds(position)
    and identical(queues.output.get(index), queues.input.get(position))
}

// It holds only what the stage wants, and releases items only once they're certain.
spec fn keeps_to<T: Owned>(slice: Slice, stage: Stage, queues: Queues<T>) -> Bool {
  (every position: Int { not queues.holds(position) or covers(stage.wanted, position) })
    and if stage.is_steady {
      slice.count_at(stage.from) <= queues.released <= slice.count_at(queues.pushed)
    } else {
      queues.released == 0
    }
}

spec fn is_up_to_date<T: Owned>(stage: Stage, queues: Queues<T>) -> Bool {
  every position: Int {
    not queues.holds(position) or queues.pushed - position <= stage.lag
  }
}

// It has released the rest of the selection at this length, and holds only what lies beyond that.
spec fn has_released_picked<T: Owned>(slice: Slice, before: Queues<T>, queues: Queues<T>) -> Bool {
  count = slice.count_at(queues.pushed)
  queues.continues(before)
    and queues.released == count
    and (every index in before.released..count {
      identical(queues.output.get(index), queues.input.get(slice.position_at(queues.pushed, index)))
    })
    and every position: Int {
      queues.holds(position)
        == (before.holds(position)
          and (before.released == count
            or is_short_of(last_at(slice, queues.pushed), position, slice.step.value())))
    }
}

proof fn rest_is_kept<T: Owned>(slice: Slice, queues: Queues<T>, length: Int) {
  require loses_nothing(slice, queues), queues.pushed <= length <= longest_input
  claim has_rest_of(slice, queues, length)
}

proof fn output_is_right<T: Owned>(slice: Slice, queues: Queues<T>) {
  require loses_nothing(slice, queues)
  claim every index in 0..queues.released { is_released(slice, queues, index) }
}

proof fn push_loses_nothing<T: Owned>(
  slice: Slice,
  stage: Stage,
  before: Queues<T>,
  queues: Queues<T>,
) {
  require is_sound(slice, stage), is_in_stage(slice, stage, before)
  require queues.pushed == before.pushed + 1, identical(queues.input[..before.pushed], before.input)
  require identical(queues.output, before.output)
  require every position: Int {
    queues.holds(position)
      == (before.holds(position) or (position == before.pushed and covers(stage.wanted, position)))
  }

  claim loses_nothing(slice, queues) and keeps_to(slice, stage, queues)

  prove every length in queues.pushed..=longest_input { has_rest_of(slice, queues, length) } by {
    rest_is_kept(slice, before, length)
  }

  output_is_right(slice, before)
  if stage.is_steady {
    steady_count_grows(slice, stage, before.pushed, queues.pushed)
  }
}

proof fn trimming_loses_nothing<T: Owned>(
  slice: Slice,
  ended: Stage,
  stage: Stage,
  before: Queues<T>,
  queues: Queues<T>,
) {
  require is_sound(slice, stage),
    before.pushed == stage.from,
    loses_nothing(slice, before),
    keeps_to(slice, ended, before)
  require queues.has_history_of(before)
  require every position: Int {
    queues.holds(position) == (before.holds(position) and covers(stage.wanted, position))
  }

  claim loses_nothing(slice, queues) and has_rest_of(slice, queues, queues.pushed)
  claim queues.released <= slice.count_at(queues.pushed)

  prove every length in queues.pushed..=longest_input { has_rest_of(slice, queues, length) } by {
    stage_wants(slice, stage, length)
  }
}

proof fn release_loses_nothing<T: Owned>(
  slice: Slice,
  stage: Stage,
  before: Queues<T>,
  queues: Queues<T>,
) {
  require is_sound(slice, stage), stage.is_steady, before.pushed == stage.from
  require loses_nothing(slice, before), has_released_picked(slice, before, queues)
  claim loses_nothing(slice, queues)

  begins_longest(slice, stage, queues.pushed)
  prove every length in queues.pushed..=longest_input { has_rest_of(slice, queues, length) } by {
    begins_longest(slice, stage, length)
    in_selection_order(slice, queues.released - 1)
  }

  prove every index in 0..queues.released { is_released(slice, queues, index) } by {
    in_selection_order(slice, index)
    prove last_at(slice, queues.pushed) == slice.position_at(longest_input, queues.released - 1)
  }
}

proof fn in_selection_order(slice: Slice, index: Int) {
  claim every later in index + 1..slice.count_at(longest_input) {
    is_short_of(
      slice.position_at(longest_input, index),
      slice.position_at(longest_input, later),
      slice.step.value(),
    )
  }
}

// In a steady stage, each item that's held is a part of the selection that hasn't been released.
proof fn held_is_picked<T: Owned>(slice: Slice, stage: Stage, queues: Queues<T>, position: Int) {
  require is_sound(slice, stage),
    stage.is_steady,
    is_in_stage(slice, stage, queues),
    queues.holds(position)
  claim any index in queues.released..slice.count_at(longest_input) {
    slice.position_at(longest_input, index) == position
  }

  prove is_picked(slice, longest_input, position)
}

proof fn oldest_is_next<T: Owned>(slice: Slice, stage: Stage, queues: Queues<T>, oldest: Int) {
  require is_sound(slice, stage), stage.is_steady, is_in_stage(slice, stage, queues)
  require queues.holds(oldest), queues.pushed - oldest > stage.lag
  require every position: Int { not queues.holds(position) or oldest <= position }
  claim queues.released < slice.count_at(queues.pushed)
  claim oldest == slice.position_at(longest_input, queues.released)

  held_is_picked(slice, stage, queues, oldest)
  stage_waits(slice, stage, queues.pushed, longest_input)

  // A backward stage has released all that it picks as soon as it begins.
  steady_count_grows(slice, stage, queues.pushed, stage.until)

  rest_is_kept(slice, queues, longest_input)
}

proof fn deciding_loses_nothing<T: Owned>(
  slice: Slice,
  stage: Stage,
  before: Queues<T>,
  queues: Queues<T>,
  oldest: Int,
) {
  require is_sound(slice, stage), is_in_stage(slice, stage, before)
  require before.holds(oldest), before.pushed - oldest > stage.lag
  require every position: Int { not before.holds(position) or oldest <= position }
  require every position: Int {
    queues.holds(position) == (before.holds(position) and position != oldest)
  }

  require identical(queues.input, before.input)
  require identical(
    queues.output,
    if stage.is_steady { before.output + [before.input[oldest]] } else { before.output },
  )
  claim is_in_stage(slice, stage, queues)

  if stage.is_steady { oldest_is_next(slice, stage, before, oldest) }
  prove every length in queues.pushed..=longest_input { has_rest_of(slice, queues, length) } by {
    rest_is_kept(slice, before, length)
    in_bounds(slice, length)
    if stage.is_steady {
      begins_longest(slice, stage, length)
      in_selection_order(slice, before.released)
    }
  }

  prove every index in 0..queues.released { is_released(slice, queues, index) }
}

proof fn selection_is_complete<T: Owned>(
  slice: Slice,
  stage: Stage,
  before: Queues<T>,
  queues: Queues<T>,
) {
  require is_sound(slice, stage),
    is_in_stage(slice, stage, before),
    has_released_picked(slice, before, queues)
  claim slice.selects(items_of(queues.output), items_of(queues.input))

  if stage.is_steady { begins_longest(slice, stage, queues.pushed) }
}

proof fn held_items_fit<T: Owned>(slice: Slice, stage: Stage, queues: Queues<T>) {
  require is_sound(slice, stage), is_in_stage(slice, stage, queues), is_up_to_date(stage, queues)
  claim queues.held.size <= stage.most_held()

  positions = queues.held.items().map(held => Int(held.position))
  prove every position in positions {
    queues.holds(position) and stage.oldest <= position < queues.pushed
  } by {
    prove queues.holds(position)
    unfold is_sound(slice, stage)
  }

  prove positions.size == 0 or covers(stage.wanted, positions[0])
}
