// Why the landmarks show every way in which one more item can move a selection's start.

part of landmarks

// If the start is on a grid at every landmark, it's on that grid at every length.
pub proof fn start_stays_on_grid(
  marks: [Int],
  run: Run,
  step: Int,
  from: Int,
  until: Int,
  origin: Int,
  spacing: Int,
  length: Int,
) {
  decreases length - from
  require are_landmarks(marks, run, from, until), run.is_geared(step), from <= length <= until
  require spacing >= 0, every mark in marks { is_multiple(run.first.at(mark) - origin, spacing) }
  claim is_multiple(run.first.at(length) - origin, spacing)

  if length > from {
    start_stays_on_grid(marks, run, step, from, until, origin, spacing, length - 1)
    if run.first.at(length) != run.first.at(length - 1) {
      like = like_tick(run, run.first.terms.size, from, length)
      like_tick_is_marked(marks, run, run.first.terms.size, from, until, length)
      same_ticks_same_move(run, run.first.terms.size, like, length)
      multiples_combine(run.first.at(like) - origin, -1, run.first.at(like - 1) - origin, spacing)
      multiples_combine(
        run.first.at(length - 1) - origin,
        1,
        run.first.at(like) - run.first.at(like - 1),
        spacing,
      )
    }
  }
}

spec fn ticks(run: Run, index: Int, length: Int) -> Bool {
  since_tick(wheel_at(run, index), length) == 0
}

// A first or second tick at which the same wheels tick as at `length`, where none from `size` on
// do.
spec fn like_tick(run: Run, size: Int, from: Int, length: Int) -> Int {
  if size <= 0 { return length }
  if not ticks(run, size - 1, length) { return like_tick(run, size - 1, from, length) }

  wheel = wheel_at(run, size - 1)
  first = next_tick(wheel, from)
  carries = size < run.first.terms.size and ticks(run, size, first)
  if carries { first + wheel.divisor.value() } else { first }
}

proof fn like_tick_is_marked(
  marks: [Int],
  run: Run,
  size: Int,
  from: Int,
  until: Int,
  length: Int,
) {
  spec terms = run.first.terms
  spec like = like_tick(run, size, from, length)

  require are_landmarks(marks, run, from, until), is_odometer(terms), 0 <= size <= terms.size
  require from < length <= until, every i in size..terms.size { not ticks(run, i, length) }

  claim (marks.has(like) and marks.has(like - 1))
    or every i in 0..terms.size { not ticks(run, i, length) }
  claim every i in 0..terms.size { ticks(run, i, like) == ticks(run, i, length) }

  if size > 0 and not ticks(run, size - 1, length) {
    like_tick_is_marked(marks, run, size - 1, from, until, length)
  }

  if size > 0 and ticks(run, size - 1, length) {
    wheel = wheel_at(run, size - 1)
    first = next_tick(wheel, from)
    ticks_are_marked(marks, run, size - 1, from, until)
    ticks_on_time(wheel, from)
    ticks_on_time(wheel, first)
    level_between_ticks(wheel, from, length)
    level_between_ticks(wheel, first, length)
    if size < terms.size { level_between_ticks(wheel_at(run, size), first, like) }
    prove every i in 0..terms.size { ticks(run, i, like) == ticks(run, i, length) } by {
      if i < size - 1 {
        turns_nest(wheel_at(run, i), wheel, like)
        turns_nest(wheel_at(run, i), wheel, length)
      }

      if i > size { turns_nest(wheel_at(run, size), wheel_at(run, i), like) }
    }
  }
}

// How far the start moves depends only on which wheels tick, and it stays put if none does.
proof fn same_ticks_same_move(run: Run, size: Int, length: Int, other: Int) {
  spec terms = run.first.terms[..size]
  spec move = total(terms, length) - total(terms, length - 1)

  require is_odometer(run.first.terms), 0 <= size <= run.first.terms.size
  require every i in 0..size { ticks(run, i, length) == ticks(run, i, other) }

  claim move == total(terms, other) - total(terms, other - 1)
  claim move == 0 or any i in 0..size { ticks(run, i, length) }

  if size > 0 {
    same_ticks_same_move(run, size - 1, length, other)
    moves_on_tick(wheel_at(run, size - 1), length)
    moves_on_tick(wheel_at(run, size - 1), other)
  }
}

proof fn moves_on_tick(wheel: Quotient, length: Int) {
  require wheel.trend == 1
  claim wheel.at(length)
    == wheel.at(length - 1) + if since_tick(wheel, length) == 0 { 1 } else { 0 }
}
