// Laws about slices, and about chaining them.

part of proved

// Combining any number of slices and picking once gives what picking with each in turn does.
pub fn combined_and_in_turn(steps: [Slice], items: [Int]) -> (List<Int>, List<Int>) {
  claim result.0 == result.1

  var combined = Slice.between(:front(0), :back(0)), in_turn = copy items
  for step in steps {
    invariant in_turn.size == combined.count_at(items.size)
    invariant every index, item in in_turn {
      item == items[combined.position_at(items.size, index)]
    }

    combined = combined.then(step)
    in_turn = step.pick(in_turn)
  }

  (combined.pick(items), in_turn)
}

// Past the length at which it settles, a slice always resolves to the same positions.
pub proof fn settled_positions_stay(slice: Slice, length: Length) {
  claim if slice.settles_at() is some(from) and length >= from {
    slice.resolve(length).list() == slice.resolve(from).list()
  }
}

// Each named step comes to an answer, whatever slice it's given.
pub fn each_named_step(slice: Slice, count: Length, step: Step) -> List<Slice> {
  claim never panics except ["deep recursion"]
  claim terminates

  [
    slice.first(count),
    slice.last(count),
    slice.drop_first(count),
    slice.drop_last(count),
    slice.step_by(step),
    slice.reversed(),
  ]
}

// The named steps keep what their names say. That goes for lengths that are too long for an Int
// too, since independence of length rests on those.
pub proof fn named_steps(slice: Slice, count: Length, n: Whole) {
  require n.value >= 0

  spec length = n.value
  spec size = slice.count_at(length)
  spec cut = min(count, size)

  claim keeps(slice.first(count), slice, length, 0, cut)
  claim keeps(slice.last(count), slice, length, size - cut, size)
  claim keeps(slice.drop_first(count), slice, length, cut, size)
  claim keeps(slice.drop_last(count), slice, length, 0, size - cut)
}

// Stepping starts at the first item, or at the last if it goes backward, and doesn't stop early.
pub proof fn stepping(slice: Slice, step: Step, n: Whole) {
  require n.value >= 0

  spec length = n.value
  spec size = slice.count_at(length)
  spec start = if step > 0 { 0 } else { size - 1 }
  spec stepped = slice.step_by(step)

  claim every index in 0..stepped.count_at(length) {
    0 <= start + index * step < size
      and stepped.position_at(length, index) == slice.position_at(length, start + index * step)
  }

  claim not (0 <= start + stepped.count_at(length) * step < size)
}

// At this length, `narrowed` picks the items `from..end` of those that `whole` picks.
spec fn keeps(narrowed: Slice, whole: Slice, length: Int, from: Int, end: Int) -> Bool {
  narrowed.count_at(length) == end - from and every index in 0..end - from {
    narrowed.position_at(length, index) == whole.position_at(length, from + index)
  }
}
