// Steps multiply and offsets add up as slices are chained, so a slice keeps its numbers as big
// integers. That way no chain overflows, and no length is too long to reason about.

import big { Integer }

pub const zero = Integer.from_int(0)
pub const one = Integer.from_int(1)

// Lets a claim range over whole numbers of any size, where an Int would stop at 64 bits.
pub spec data Whole { value: Int }

// Returns the number as it is. The prover only tries an `every n: Whole` or an `any n: Whole` on
// the Wholes that a proof mentions, so a step calls this to have it try this number.
pub spec fn as_whole(number: Int) -> Int { Whole { value: number }.value }

pub spec fn rounded_down(number: Int, divisor: Int) -> Int {
  opaque

  require divisor > 0
  claim result * divisor <= number < result * divisor + divisor

  if number >= 0 { number / divisor } else { -((divisor - 1 - number) / divisor) }
}

pub fn divide_down(number: Integer, divisor: Integer) -> Integer {
  proved require divisor.value() > 0
  claim result.value() == rounded_down(number.value(), divisor.value())

  division = number.div_rem_floor(divisor) else panic("a divisor is never 0")
  division.quotient
}

pub fn larger(a: Integer, b: Integer) -> Integer {
  if a.compare(b) >= 0 { a } else { b }
}

// Two divisions in a row, with an addition between them, are one division.
pub proof fn divisions_combine(number: Int, first: Int, offset: Int, second: Int) {
  require first > 0, second > 0
  claim first * second > 0
  claim rounded_down(rounded_down(number, first) + offset, second)
    == rounded_down(number + offset * first, first * second)
}

// Only 0 is a multiple of 0.
pub spec fn is_multiple(number: Int, unit: Int) -> Bool {
  opaque

  claim number != 0 or result
  claim unit != 0 or result == (number == 0)

  if unit == 0 { number == 0 } else { number % unit == 0 }
}

pub proof fn multiples_combine(a: Int, times: Int, b: Int, unit: Int) {
  require unit >= 0, is_multiple(a, unit), is_multiple(b, unit)
  claim is_multiple(a + times * b, unit)
}

pub proof fn product_is_multiple(times: Int, unit: Int) {
  require unit >= 0
  claim is_multiple(times * unit, unit)
}
