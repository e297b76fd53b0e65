// Why a widened spread has all the positions that it should, and no more than it has to.

part of spread

spec fn is_greatest_unit(unit: Int, a: Int, b: Int, c: Int) -> Bool {
  is_multiple(a, unit) and is_multiple(b, unit) and is_multiple(c, unit) and every other: Int {
    if other > 0 and is_multiple(a, other) and is_multiple(b, other) and is_multiple(c, other) {
      is_multiple(unit, other)
    }
  }
}

spec fn is_widened(wider: Spread, known: Spread, picked: Positions) -> Bool {
  last = picked.at(picked.count - 1)
  gap = if picked.count > 1 { max(picked.step, -picked.step) } else { 0 }
  picked.count > 0
    and wider.lowest == min(known.lowest, min(picked.first, last))
    and wider.highest == max(known.highest, max(picked.first, last))
    and is_greatest_unit(
      wider.spacing,
      known.spacing,
      gap,
      max(last - known.lowest, known.lowest - last),
    )
}

proof fn sign_is_ignored(number: Int, unit: Int) {
  require unit >= 0
  claim is_multiple(max(number, -number), unit) == is_multiple(number, unit)
}

pub proof fn inclusion_carries(outer: Spread?, middle: Spread?, inner: Spread?) {
  require includes(outer, middle), includes(middle, inner)
  claim includes(outer, inner)
}

// Of two spreads with one spacing, the inner one lacks only positions at the ends.
pub proof fn only_ends_differ(outer: Spread, inner: Spread, position: Int) {
  require includes(outer, inner), outer.spacing == inner.spacing, covers(outer, position)
  require inner.lowest <= position <= inner.highest
  claim covers(inner, position)
}

proof fn widening_covers(wider: Spread, known: Spread, picked: Positions) {
  require is_widened(wider, known, picked)
  claim includes(wider, known)
  claim every index in 0..picked.count { covers(wider, picked.at(index)) }

  (last, unit) = (picked.at(picked.count - 1), wider.spacing)
  step = if picked.count > 1 { picked.step } else { 0 }
  multiples_combine(last - known.lowest, 1 - picked.count, step, unit)
  prove is_multiple(wider.lowest - known.lowest, unit)
}

proof fn between_ends(picked: Positions, index: Int) {
  spec last = picked.at(picked.count - 1)

  require 0 <= index < picked.count

  claim min(picked.first, last) <= picked.at(index) <= max(picked.first, last)
}

proof fn widening_is_tight(wider: Spread, known: Spread, picked: Positions, longer: Positions) {
  spec last = picked.at(picked.count - 1)

  require is_widened(wider, known, picked), longer.begins_with(picked)
  require lies_on(known, longer)
    or (known.lowest == last and known.highest == last and known.spacing == 0)

  claim lies_on(wider, longer)

  gap = max(longer.step, -longer.step)
  prove last == longer.at(picked.count - 1)
  between_ends(longer, picked.count - 1)
  product_is_multiple(1, gap)
  multiples_combine(last - longer.first, -1, known.lowest - longer.first, gap)
  sign_is_ignored(last - known.lowest, gap)
}

pub proof fn covered_is_picked(spread: Spread?, picked: Positions, position: Int) {
  require lies_on(spread, picked), covers(spread, position)
  claim any index in 0..picked.count { picked.at(index) == position }

  if spread is some(known) {
    gap = max(picked.step, -picked.step)
    multiples_combine(position - known.lowest, 1, known.lowest - picked.first, gap)
    steps = (position - picked.first) / gap
    index = if picked.step > 0 { steps } else { -steps }
    prove picked.at(index) == position
  }
}

proof fn spaced_apart(positions: [Int], spread: Spread, size: Int) {
  require 0 <= size <= positions.size
  require every j in 0..size {
    covers(spread, positions[j]) and (j == 0 or positions[j - 1] < positions[j])
  }

  claim size <= 1
    or (spread.spacing > 0 and positions[size - 1] - positions[0] >= (size - 1) * spread.spacing)

  if size > 1 { spaced_apart(positions, spread, size - 1) }
}
