// How the number of items that a slice picks follows the length.

import big { Integer }
import ./numbers { Whole, divide_down, divisions_combine, one, rounded_down, zero }
import ./wheels { since_tick }

// Whether a number falls, stays level or rises as the length grows.
pub type Trend = Int where -1 <= it <= 1

// `(trend * length + offset) / divisor`, rounded down.
pub type Quotient {
  pub readonly trend: Trend,
  pub readonly offset: Integer,
  pub readonly divisor: Integer,
}
  claim @divisor.value() > 0

pub spec fn Quotient.at(self, length: Int) -> Int {
  rounded_down(@trend * length + @offset.value(), @divisor.value())
}

pub fn Quotient.linear(trend: Trend, take offset: Integer) -> Quotient {
  claim every n: Whole { result.at(n.value) == trend * n.value + (old offset).value() }

  Quotient { trend, offset, divisor: one }
}

pub fn Quotient.evaluate(self, length: Integer) -> Integer {
  claim result.value() == @at(length.value())

  divide_down(length.mul_int(@trend).add(@offset), @divisor)
}

pub fn Quotient.negated(self) -> Quotient {
  claim every n: Whole { result.at(n.value) == -@at(n.value) }

  Quotient { trend: -@trend, offset: @divisor.sub_int(1).sub(@offset), divisor: @divisor }
}

// `(self + offset) / divisor`, rounded down.
pub fn Quotient.add_and_divide(self, offset: Integer, divisor: Integer) -> Quotient {
  proved require divisor.value() > 0
  claim every n: Whole {
    result.at(n.value) == rounded_down(@at(n.value) + offset.value(), divisor.value())
  } by {
    divisions_combine(
      @trend * n.value + @offset.value(),
      @divisor.value(),
      offset.value(),
      divisor.value(),
    )
  }

  Quotient {
    trend: @trend,
    offset: @offset.add(offset.mul(@divisor)),
    divisor: @divisor.mul(divisor),
  }
}

// This quotient, with `length` put in place of the length.
pub fn Quotient.substitute(self, length: Quotient) -> Quotient {
  claim every n: Whole { result.at(n.value) == @at(length.at(n.value)) }
  claim result.trend == @trend * length.trend
  claim result.trend == 0 or result.divisor.value() == length.divisor.value() * @divisor.value()

  // A constant has just one spelling, so that cases which agree can be merged.
  if @trend == 0 or length.trend == 0 {
    return Quotient.linear(0, @evaluate(length.evaluate(zero)))
  }

  signed = if @trend > 0 { length } else { length.negated() }
  signed.add_and_divide(@offset, @divisor)
}

// Returns the length at which this took on the value that it has at `length`. That may be below 0.
pub fn Quotient.level_since(self, length: Integer) -> Integer {
  proved require length.value() >= 0
  claim result.value() <= length.value()
  claim every n: Whole {
    if result.value() <= n.value <= length.value() { @at(n.value) == @at(length.value()) }
  }

  claim @trend == 0 or result.value() == length.value() - since_tick(self, length.value())

  if @trend == 0 { return zero }
  multiple = @evaluate(length).mul(@divisor)
  if @trend > 0 { multiple.sub(@offset) } else { @offset.sub(multiple).sub(@divisor).add_int(1) }
}
