// Sums up many selections by one evenly spaced range that has all of their positions.

import ./positions { Length, Positions }

// `spacing` is 0 if there's just one position.
pub data Spread { lowest: Length, highest: Length, spacing: Length }

// Returns the smallest spread that has both `spread` and `picked`. None is the empty spread.
pub fn widened(spread: Spread?, picked: Positions) -> Spread? {
  last = picked.get(picked.count - 1) else return spread
  known = spread else Spread { lowest: last, highest: last, spacing: 0 }
  gap = if picked.count > 1 { picked.step.abs() } else { 0 }
  Spread {
    lowest: min(known.lowest, min(picked.first, last)),
    highest: max(known.highest, max(picked.first, last)),
    spacing: known.spacing.gcd(gap).gcd((last - known.lowest).abs()),
  }
}

pub fn Spread.has(self, position: Length) -> Bool {
  @lowest <= position <= @highest and (@spacing == 0 or (position - @lowest) % @spacing == 0)
}

// The most positions in `from..end` that `width` neighboring items can have.
pub fn Spread.most_within(self, from: Length, end: Length, width: Length) -> Length {
  extent = min(min(@highest + 1, end) - from, width)
  if extent <= 0 { 0 } else if @spacing == 0 { 1 } else { extent.ceil_div(@spacing) }
}
