// The shape that every formula for a start has. A one-pass reader's plan relies on it.

part proofs/odometer

import ./formula { Term }
import ./numbers { Whole }
import ./quotient { Quotient }
import ./wheels { drives, sign_at, turns_nest }

// Each term's wheel drives the later, slower ones. Its weight is its divisor, added or subtracted.
pub spec fn is_odometer(terms: [Term]) -> Bool {
  every j in 0..terms.size {
    is_plain_wheel(terms[j].quotient)
      and terms[j].weight.value() == sign_at(j) * terms[j].quotient.divisor.value()
      and every i in 0..j {
        drives(terms[i].quotient, terms[j].quotient)
          and terms[i].quotient.divisor.value() < terms[j].quotient.divisor.value()
      }
  }
}

// It rises, and is 0 at length 0.
pub spec fn is_plain_wheel(wheel: Quotient) -> Bool {
  wheel.trend == 1 and 0 <= wheel.offset.value() < wheel.divisor.value()
}

pub spec fn all_drive(terms: [Term], wheel: Quotient) -> Bool {
  every term in terms { drives(term.quotient, wheel) }
}

// The terms are an odometer, and `weight * wheel` could be its next wheel.
pub spec fn can_add_wheel(terms: [Term], weight: Int, wheel: Quotient) -> Bool {
  is_odometer(terms)
    and weight * wheel.trend == sign_at(terms.size) * wheel.divisor.value()
    and all_drive(terms, wheel)
}
