// Terms for claims that see a quotient as a wheel of an odometer. A quotient that rises or falls
// ticks once in every `divisor` lengths, and stays level in between.

import ./numbers { Whole, as_whole, rounded_down }
import ./quotient { Quotient }

// How many lengths ago the wheel last ticked.
pub spec fn since_tick(wheel: Quotient, length: Int) -> Int {
  opaque

  claim 0 <= result < wheel.divisor.value()
  claim if wheel.trend != 0 {
    wheel.trend * wheel.divisor.value() * wheel.at(length) == length + phase(wheel) - result
  }

  length
    + phase(wheel)
    - wheel.divisor.value() * rounded_down(length + phase(wheel), wheel.divisor.value())
}

pub spec fn phase(wheel: Quotient) -> Int {
  if wheel.trend > 0 {
    wheel.offset.value()
  } else {
    wheel.divisor.value() - 1 - wheel.offset.value()
  }
}

// `coarse` can only tick when `fine` does.
pub spec fn drives(fine: Quotient, coarse: Quotient) -> Bool {
  fine.divisor.value() <= coarse.divisor.value() and every a: Whole {
    every b: Whole {
      if fine.at(a.value) == fine.at(b.value) { coarse.at(a.value) == coarse.at(b.value) }
    }
  }
}

// The wheels of a formula are added and subtracted in turn.
pub spec fn sign_at(index: Int) -> Int {
  if index % 2 == 0 { 1 } else { -1 }
}

// A wheel is level from one tick until just before the next.
pub proof fn level_between_ticks(wheel: Quotient, length: Int, other: Int) {
  require wheel.trend != 0

  spec tick = length - since_tick(wheel, length)

  claim (wheel.at(other) == wheel.at(length)) == (tick <= other < tick + wheel.divisor.value())
  claim (wheel.at(other) == wheel.at(length)) == (other - since_tick(wheel, other) == tick)
}

// A turn of a wheel lies within a turn of one that it drives.
pub proof fn turns_nest(fine: Quotient, coarse: Quotient, length: Int) {
  require fine.trend != 0, coarse.trend != 0, drives(fine, coarse)
  claim since_tick(fine, length) <= since_tick(coarse, length)
  claim fine.divisor.value() - since_tick(fine, length)
    <= coarse.divisor.value() - since_tick(coarse, length)

  start = as_whole(length - since_tick(fine, length))
  end = as_whole(start + fine.divisor.value() - 1)
  here = as_whole(length)
  level_between_ticks(fine, here, start)
  level_between_ticks(fine, here, end)
  level_between_ticks(coarse, here, start)
  level_between_ticks(coarse, here, end)
}
