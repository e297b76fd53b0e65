// Why the ends of a selection are least and greatest at landmarks.

part of landmarks

// Between the two lengths, neither end of the selection moves toward the front, or toward the back
// faster than the length grows.
pub spec fn trails(run: Run, step: Int, shorter: Int, longer: Int) -> Bool {
  moved = run.first.at(longer) - run.first.at(shorter)
  grown = step * run.count.at(longer) - step * run.count.at(shorter)
  0 <= moved <= longer - shorter and 0 <= moved + grown <= longer - shorter
}

pub spec fn mark_below(run: Run, from: Int, length: Int) -> Int {
  opaque

  below(run, wheel_count(run), from, length)
}

pub spec fn mark_above(run: Run, until: Int, length: Int) -> Int {
  opaque

  above(run, wheel_count(run), until, length)
}

// Each length has a landmark at or below it that trails it.
pub proof fn landmark_below(marks: [Int], run: Run, step: Int, from: Int, until: Int, length: Int) {
  spec mark = mark_below(run, from, length)

  require are_landmarks(marks, run, from, until), run.is_geared(step), from <= length <= until

  claim marks.has(mark) and from <= mark <= length and trails(run, step, mark, length)

  wheels_mesh(run, step)
  below_rises(marks, run, wheel_count(run), from, until, length)
  ends_follow_wheels(run, step, mark, length)
}

// Each length trails a landmark at or above it.
pub proof fn landmark_above(marks: [Int], run: Run, step: Int, from: Int, until: Int, length: Int) {
  spec mark = mark_above(run, until, length)

  require are_landmarks(marks, run, from, until), run.is_geared(step), from <= length <= until

  claim marks.has(mark) and length <= mark <= until and trails(run, step, length, mark)
  claim run.count.at(mark) == run.count.at(length) or run.count.at(mark) != run.count.at(until)

  wheels_mesh(run, step)
  above_rises(marks, run, wheel_count(run), from, until, length)
  ends_follow_wheels(run, step, length, mark)
  if run.count.trend != 0 { level_between_ticks(run.count, until, mark) }
}

// A backward selection can't grow unless its start moves.
pub proof fn backward_growth_moves_start(marks: [Int], run: Run, step: Int, from: Int, until: Int) {
  require are_landmarks(marks, run, from, until), run.is_geared(step), from <= until
  require step < 0, run.count.at(from) < run.count.at(until)
  claim any mark in marks {
    from < mark <= until and marks.has(mark - 1) and run.first.at(mark - 1) < run.first.at(mark)
  }

  size = run.first.terms.size
  tick = next_tick(run.count, from)
  unfold run.is_geared(step)
  prove run.count.trend > 0 and sign_at(size) < 0
  wheels_mesh(run, step)
  ticks_are_marked(marks, run, size, from, until)
  level_between_ticks(run.count, from, until)
  ticks_on_time(run.count, from)
  reading_is_bounded(run, size + 1, tick)
  reading_is_bounded(run, size, tick - 1)
  start_follows_wheels(run, size, tick - 1, tick)
}

// A count that stays level isn't a wheel.
spec fn wheel_count(run: Run) -> Int {
  run.first.terms.size + if run.count.trend == 0 { 0 } else { 1 }
}

// Each of the first `size` wheels turns, and drives the next.
spec fn is_meshed(run: Run, size: Int) -> Bool {
  opaque

  size <= 0
    or (is_meshed(run, size - 1)
      and size <= run.first.terms.size + 1
      and wheel_at(run, size - 1).trend != 0
      and (size == 1 or drives(wheel_at(run, size - 2), wheel_at(run, size - 1))))
}

// What the first `size` wheels show: their remainders, added and subtracted in turn.
spec fn reading(run: Run, size: Int, length: Int) -> Int {
  if size <= 0 { return 0 }
  since_tick(wheel_at(run, size - 1), length) - reading(run, size - 1, length)
}

// What they show just before the slowest of them ticks.
spec fn full_reading(run: Run, size: Int) -> Int {
  if size <= 0 { return 0 }
  wheel_at(run, size - 1).divisor.value() - 1 - full_reading(run, size - 1)
}

spec fn rises(run: Run, size: Int, shorter: Int, longer: Int) -> Bool {
  0 <= reading(run, size, longer) - reading(run, size, shorter) <= longer - shorter
}

// The first tick of the slowest wheel that ticks after `from` and by `length`.
spec fn below(run: Run, size: Int, from: Int, length: Int) -> Int {
  if size <= 0 { return from }
  tick = next_tick(wheel_at(run, size - 1), from)
  if tick <= length { tick } else { below(run, size - 1, from, length) }
}

// The length before the last tick of the slowest wheel that ticks after `length` and by `until`.
spec fn above(run: Run, size: Int, until: Int, length: Int) -> Int {
  if size <= 0 { return until }
  tick = until - since_tick(wheel_at(run, size - 1), until)
  if length < tick { tick - 1 } else { above(run, size - 1, until, length) }
}

proof fn wheels_mesh(run: Run, step: Int) {
  require run.is_geared(step)
  claim is_meshed(run, wheel_count(run)) and is_meshed(run, run.first.terms.size)
  claim is_odometer(run.first.terms)
}

proof fn ticks_are_marked(marks: [Int], run: Run, index: Int, from: Int, until: Int) {
  require are_landmarks(marks, run, from, until), 0 <= index <= run.first.terms.size
  claim marks.has(from) and marks.has(until) and has_ticks(marks, wheel_at(run, index), from, until)
}

proof fn ticks_on_time(wheel: Quotient, length: Int) {
  require wheel.trend != 0

  spec last_tick = length - since_tick(wheel, length)

  claim since_tick(wheel, next_tick(wheel, length)) == 0
  claim since_tick(wheel, last_tick - 1) == wheel.divisor.value() - 1
}

// A reading is between empty and full, and no further from either than the slowest wheel is.
proof fn reading_is_bounded(run: Run, size: Int, length: Int) {
  require is_meshed(run, size), size > 0

  spec wheel = wheel_at(run, size - 1)

  claim 0 <= reading(run, size, length) <= since_tick(wheel, length)
  claim 0
    <= full_reading(run, size) - reading(run, size, length)
    <= wheel.divisor.value() - 1 - since_tick(wheel, length)

  if size > 1 {
    reading_is_bounded(run, size - 1, length)
    turns_nest(wheel_at(run, size - 2), wheel, length)
  }
}

proof fn below_rises(marks: [Int], run: Run, size: Int, from: Int, until: Int, length: Int) {
  require are_landmarks(marks, run, from, until), is_meshed(run, size), size >= 0
  require from <= length <= until

  spec mark = below(run, size, from, length)

  claim marks.has(mark) and from <= mark <= length
  claim rises(run, size, mark, length) and rises(run, size - 1, mark, length)

  ticks_are_marked(marks, run, max(size - 1, 0), from, until)
  if size > 0 {
    wheel = wheel_at(run, size - 1)
    level_between_ticks(wheel, from, length)
    level_between_ticks(wheel, from, mark)
    if next_tick(wheel, from) <= length {
      ticks_on_time(wheel, from)
      level_between_ticks(wheel, length, mark - 1)
      level_between_ticks(wheel, from, mark - 1)
      reading_is_bounded(run, size, mark)
      reading_is_bounded(run, size, length)
    } else {
      below_rises(marks, run, size - 1, from, until, length)
    }
  }
}

proof fn above_rises(marks: [Int], run: Run, size: Int, from: Int, until: Int, length: Int) {
  require are_landmarks(marks, run, from, until), is_meshed(run, size), size >= 0
  require from <= length <= until

  spec mark = above(run, size, until, length)

  claim marks.has(mark) and length <= mark <= until
  claim rises(run, size, length, mark) and rises(run, size - 1, length, mark)

  ticks_are_marked(marks, run, max(size - 1, 0), from, until)
  if size > 0 {
    wheel = wheel_at(run, size - 1)
    level_between_ticks(wheel, until, length)
    level_between_ticks(wheel, until, mark)
    if length < until - since_tick(wheel, until) {
      ticks_on_time(wheel, until)
      level_between_ticks(wheel, length, mark + 1)
      level_between_ticks(wheel, until, mark + 1)
      reading_is_bounded(run, size, mark)
      reading_is_bounded(run, size, length)
    } else {
      above_rises(marks, run, size - 1, from, until, length)
    }
  }
}

// How far the sum of the first `size` wheels moves from one length to the other.
spec fn gain(run: Run, size: Int, from: Int, to: Int) -> Int {
  change = reading(run, size, to) - reading(run, size, from)
  if size % 2 == 0 { change } else { to - from - change }
}

proof fn add_wheel(run: Run, index: Int, weight: Int, from: Int, to: Int) {
  spec wheel = wheel_at(run, index)

  require index >= 0, weight * wheel.trend == sign_at(index) * wheel.divisor.value()

  claim gain(run, index + 1, from, to)
    == gain(run, index, from, to) + weight * wheel.at(to) - weight * wheel.at(from)
}

proof fn start_follows_wheels(run: Run, size: Int, from: Int, to: Int) {
  spec terms = run.first.terms

  require is_odometer(terms), 0 <= size <= terms.size

  claim total(terms[..size], to) - total(terms[..size], from) == gain(run, size, from, to)

  if size > 0 { start_follows_wheels(run, size - 1, from, to) }
}

proof fn ends_follow_wheels(run: Run, step: Int, shorter: Int, longer: Int) {
  require run.is_geared(step)
  require rises(run, wheel_count(run), shorter, longer),
    rises(run, wheel_count(run) - 1, shorter, longer)
  claim trails(run, step, shorter, longer)

  size = run.first.terms.size
  start_follows_wheels(run, size, shorter, longer)
  if run.count.trend != 0 { add_wheel(run, size, step, shorter, longer) }
}
