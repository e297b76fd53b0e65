// What a slice picks once the length is known.

// A number of items, a position among them, or the number of a page.
pub type Length = Int where it >= 0

// The most items that a list can have, or a reader can count. A slice also knows what it would pick
// from longer ones.
pub const longest_input = Int.max_value()

pub type Step = Int where it != 0

// `count` positions that begin at `first` and are `step` apart. Two values are equal just when they
// list the same positions.
pub type Positions {
  pub readonly first: Length,
  pub readonly step: Step,
  pub readonly count: Length,
}
  claim @count > 1 or @step == 1
  claim @count > 0 or @first == 0
  claim every index in 0..@count { 0 <= @at(index) < longest_input }

pub Positions is Equal

pub spec fn Positions.at(self, index: Int) -> Int { @first + index * @step }

// The first of these positions are those of `start`.
pub spec fn Positions.begins_with(self, start: Positions) -> Bool {
  start.count <= @count
    and (start.count == 0 or start.first == @first)
    and (start.count <= 1 or start.step == @step)
}

pub const nowhere = Positions { first: 0, step: 1, count: 0 }

pub fn evenly_spaced(first: Length, step: Step, count: Length) -> Positions {
  proved require count > 1 or (count == 1 and step == 1)
  proved require every index in 0..count { 0 <= first + index * step < longest_input }

  Positions { first, step, count }
}

// Returns the position of the selection's item number `index`, or none if there's no such item.
pub fn Positions.get(self, index: Int) -> Length? {
  claim never panics
  claim (result is not none) == (0 <= index < @count)
  claim if result is some(position) { position == @at(index) }

  if 0 <= index < @count { @first + index * @step } else { none }
}

// This and `has` take the place of an iterator's, which would go through every position.
pub fn Positions.last(self) -> Length? {
  claim never panics
  claim (result is not none) == (@count > 0)
  claim if result is some(position) { position == @at(@count - 1) }

  @get(@count - 1)
}

// Whether the item at `position` is picked.
pub fn Positions.has(self, position: Int) -> Bool {
  claim never panics
  claim result == any index in 0..@count { @at(index) == position }

  position >= 0 and @get((position - @first) / @step) == position
}

pub Positions is Iterator {
  fn next(edit self) -> Length? {
    claim result == (old self).get(0)
    claim @count == max(old @count - 1, 0)
    claim every index in 0..@count { @at(index) == (old self).at(index + 1) }

    position = try @get(0)
    prove every index in 0..@count - 1 { @at(index + 1) == @first + @step + index * @step }

    self = match @count {
      1 => nowhere
      2 => evenly_spaced(@first + @step, 1, 1)
      else => evenly_spaced(@first + @step, @step, @count - 1)
    }

    position
  }
}

pub fn Positions.list(self) -> List<Int> {
  claim result.size == @count
  claim every index, position in result { position == @at(index) }

  List.filled_by(@count, index => @first + index * @step)
}
