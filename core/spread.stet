// Sums up many selections by one evenly spaced range that has all of their positions.

part proofs/spread

import ./numbers { is_multiple, multiples_combine, product_is_multiple }
import ./positions { Length, Positions, longest_input }

// `spacing` is 0 if there's just one position.
pub type Spread {
  pub readonly lowest: Length,
  pub readonly highest: Length,
  pub readonly spacing: Length,
}
  claim @lowest <= @highest < longest_input
  claim @spacing > 0 or @lowest == @highest

// None is the empty spread.
pub spec fn covers(spread: Spread?, position: Int) -> Bool {
  spread is some(known)
    and known.lowest <= position <= known.highest
    and is_multiple(position - known.lowest, known.spacing)
}

// `outer` has every position that `inner` has, and reaches at least as far.
pub spec fn includes(outer: Spread?, inner: Spread?) -> Bool {
  known = inner else return true
  outer is some(wider)
    and covers(outer, known.lowest)
    and known.highest <= wider.highest
    and is_multiple(known.spacing, wider.spacing)
}

// The spread has no position that `picked` doesn't.
pub spec fn lies_on(spread: Spread?, picked: Positions) -> Bool {
  known = spread else return true
  (last, gap) = (picked.at(picked.count - 1), max(picked.step, -picked.step))
  picked.count > 0
    and min(picked.first, last) <= known.lowest
    and known.highest <= max(picked.first, last)
    and is_multiple(known.lowest - picked.first, gap)
    and is_multiple(known.spacing, gap)
}

// Returns the smallest spread that has both `spread` and `picked`.
pub fn widened(spread: Spread?, picked: Positions) -> Spread? {
  claim includes(result, spread)
  claim every index in 0..picked.count { covers(result, picked.at(index)) }
  claim every longer: Positions {
    if lies_on(spread, longer) and longer.begins_with(picked) { lies_on(result, longer) }
  }

  last = picked.get(picked.count - 1) else return spread
  known = spread else Spread { lowest: last, highest: last, spacing: 0 }
  gap = if picked.count > 1 { picked.step.abs() } else { 0 }
  wider = Spread {
    lowest: min(known.lowest, min(picked.first, last)),
    highest: max(known.highest, max(picked.first, last)),
    spacing: common_unit(known.spacing, gap, (last - known.lowest).abs()),
  }

  proof widening_covers(wider, known, picked)
  prove every longer: Positions {
    if lies_on(spread, longer) and longer.begins_with(picked) { lies_on(wider, longer) }
  } by {
    widening_is_tight(wider, known, picked, longer)
  }

  wider
}

fn common_unit(a: Length, b: Length, c: Length) -> Length {
  claim is_greatest_unit(result, a, b, c)

  a.gcd(b).gcd(c)
}

pub fn has(spread: Spread?, position: Length) -> Bool {
  claim result == covers(spread, position)

  spread is some(known)
    and known.lowest <= position <= known.highest
    and (known.spacing == 0 or (position - known.lowest) % known.spacing == 0)
}

// The most positions in `from..end` that `width` neighboring items can have.
pub fn Spread.most_within(self, from: Length, end: Length, width: Length) -> Length {
  claim every positions: List<Int> {
    if is_among(positions, self, from, end, width) { positions.size <= result }
  } by {
    spaced_apart(positions, self, positions.size)
  }

  extent = min(min(@highest + 1, end) - from, width)
  if extent <= 0 { 0 } else if @spacing == 0 { 1 } else { extent.ceil_div(@spacing) }
}

// These are rising positions of the spread in `from..end`, among `width` neighboring items.
pub spec fn is_among(positions: [Int], spread: Spread, from: Int, end: Int, width: Int) -> Bool {
  every j in 0..positions.size {
    covers(spread, positions[j])
      and from <= positions[j] < end
      and positions[j] - positions[0] < width
      and (j == 0 or positions[j - 1] < positions[j])
  }
}
