// The cases for every so-many-th item, starting from the first or from the last.

import big { Integer }
import ./cases { Cases, Run }
import ./formula { Formula }
import ./numbers { Whole, one, rounded_down, zero }
import ./positions { Step }
import ./quotient { Quotient }

pub spec fn count_at(step: Int, length: Int) -> Int {
  require step != 0
  claim if length >= 0 { 0 <= result <= length }

  rounded_down(length + max(step, -step) - 1, max(step, -step))
}

pub fn by_step(step: Step) -> Cases {
  claim every n: Whole {
    if n.value >= 0 {
      run = result.at(n.value)
      run.count.at(n.value) == count_at(step, n.value)
        and (n.value == 0 or run.first.at(n.value) == if step > 0 { 0 } else { n.value - 1 })
    }
  }

  var first = Formula.fixed(zero)
  if step < 0 { first.add(one, Quotient.linear(1, one.neg())) }
  gap = Integer.from_int(step).abs()
  count = Quotient.linear(1, zero).add_and_divide(gap.sub_int(1), gap)

  var stride = Cases.empty()
  stride.set_from(one, Run { first, count })
  stride
}
