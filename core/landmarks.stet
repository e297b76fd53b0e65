// Finds a few lengths that stand for a whole range of them.
//
// Each of a run's divisors divides the next, so its quotients tick like the wheels of an odometer.
// Either end of the selection, and its distance from the back, is a sum of some of those wheels.
// Such a sum is least at `from` or on some wheel's first tick, and greatest at `until` or just
// before some wheel's last tick. Of two ticks in a row only one can carry, so the first two of each
// wheel also show every way in which one more item can change the selection.

part proofs/extremes, proofs/moves

import big { Integer }
import ./cases { Run }
import ./formula { total }
import ./numbers { is_multiple, multiples_combine }
import ./odometer { is_odometer }
import ./positions { Length }
import ./quotient { Quotient }
import ./wheels { drives, level_between_ticks, sign_at, since_tick, turns_nest }

// Returns the landmarks of `from..=until`, in order.
pub fn landmarks(run: Run, from: Length, until: Length) -> List<Length> {
  proved require from <= until
  claim are_landmarks(result, run, from, until)
  claim result.size > 0 and result[0] == from and result[result.size - 1] == until
  claim every j in 0..result.size {
    every i in 0..j { result[i] < result[j] }
  }

  var lengths: List<Length> = [from, until]
  wheels = run.first.terms.map(term => term.quotient) + [run.count]
  for index, wheel in wheels {
    invariant lengths.has(from) and lengths.has(until)
    invariant every length in lengths { from <= length <= until }

    // No wheel may be left out.
    invariant every i in 0..index { has_ticks(lengths, wheels[i], from, until) }

    add_ticks(edit lengths, wheel, from, until)
  }

  spec unsorted = lengths
  lengths.sort()
  lengths.dedup()
  prove every length in unsorted { lengths.has(length) }
  lengths
}

fn add_ticks(edit lengths: List<Length>, wheel: Quotient, from: Length, until: Length) {
  claim has_ticks(lengths, wheel, from, until)
  claim every length in old lengths { lengths.has(length) }
  claim every length in lengths { (old lengths).has(length) or from <= length <= until }

  first_tick = wheel.level_since(Integer.from_int(from)).add(wheel.divisor)
  last_tick = wheel.level_since(Integer.from_int(until))
  ticks = [first_tick, first_tick.add(wheel.divisor), last_tick]
  for index, tick in ticks {
    invariant every i in 0..index { has_tick(lengths, ticks[i].value(), from, until) }

    if tick.to_int() is some(length) and from < length <= until {
      lengths.push(length - 1)
      lengths.push(length)
    }
  }
}

// The run's wheels are those of its start, and then its count.
pub spec fn wheel_at(run: Run, index: Int) -> Quotient {
  if 0 <= index < run.first.terms.size { run.first.terms[index].quotient } else { run.count }
}

pub spec fn are_landmarks(lengths: [Int], run: Run, from: Int, until: Int) -> Bool {
  opaque

  lengths.has(from)
    and lengths.has(until)
    and every i in 0..=run.first.terms.size { has_ticks(lengths, wheel_at(run, i), from, until) }
}

spec fn has_ticks(lengths: [Int], wheel: Quotient, from: Int, until: Int) -> Bool {
  wheel.trend == 0
    or (has_tick(lengths, next_tick(wheel, from), from, until)
      and has_tick(lengths, next_tick(wheel, from) + wheel.divisor.value(), from, until)
      and has_tick(lengths, until - since_tick(wheel, until), from, until))
}

// If the tick is in the range, the lengths on both sides of it are there.
spec fn has_tick(lengths: [Int], tick: Int, from: Int, until: Int) -> Bool {
  if from < tick <= until { lengths.has(tick - 1) and lengths.has(tick) } else { true }
}

spec fn next_tick(wheel: Quotient, length: Int) -> Int {
  length - since_tick(wheel, length) + wheel.divisor.value()
}
