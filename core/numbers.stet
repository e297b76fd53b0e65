// Steps multiply and offsets add up as slices are chained, so a slice keeps its numbers as big
// integers. That way no chain overflows, and no length is too long to reason about.

import big { Integer }

pub const zero = Integer.from_int(0)
pub const one = Integer.from_int(1)

// Lets a claim range over whole numbers of any size, where an Int would stop at 64 bits.
pub spec data Whole { value: Int }

pub spec fn rounded_down(number: Int, divisor: Int) -> Int {
  opaque

  require divisor > 0
  claim result * divisor <= number < result * divisor + divisor

  if number >= 0 { number / divisor } else { -((divisor - 1 - number) / divisor) }
}

pub fn divide_down(number: Integer, divisor: Integer) -> Integer {
  proved require divisor.value() > 0
  claim result.value() == rounded_down(number.value(), divisor.value())

  division = number.div_rem_floor(divisor) else panic("a divisor is never 0")
  division.quotient
}

pub fn larger(a: Integer, b: Integer) -> Integer {
  if a.compare(b) >= 0 { a } else { b }
}

// Two divisions in a row, with an addition between them, are one division.
pub proof fn divisions_combine(number: Int, first: Int, offset: Int, second: Int) {
  require first > 0, second > 0
  claim first * second > 0
  claim rounded_down(rounded_down(number, first) + offset, second)
    == rounded_down(number + offset * first, first * second)
}
