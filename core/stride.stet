// The cases for every so-many-th item, starting from the first or from the last.

import big { Integer }
import ./cases { Cases, Run }
import ./formula { Formula }
import ./numbers { Whole, one, rounded_down, zero }
import ./odometer { can_add_wheel }
import ./positions { Step }
import ./quotient { Quotient }
import ./wheels { drives }

pub spec fn count_at(step: Int, length: Int) -> Int {
  require step != 0
  claim if length >= 0 { 0 <= result <= length }

  rounded_down(length + max(step, -step) - 1, max(step, -step))
}

pub fn by_step(step: Step) -> Cases {
  claim every n: Whole {
    if n.value >= 0 {
      run = result.at(n.value)
      run.count.at(n.value) == count_at(step, n.value)
        and (n.value == 0 or run.first.at(n.value) == if step > 0 { 0 } else { n.value - 1 })
    }
  }

  claim result.is_regular(step)

  var first = Formula.fixed(zero)
  last_item = Quotient.linear(1, one.neg())
  if step < 0 { first.add(one, last_item) }
  gap = Integer.from_int(step).abs()
  count = Quotient.linear(1, zero).add_and_divide(gap.sub_int(1), gap)
  prove drives(last_item, count)
  prove can_add_wheel(first.terms, step, count)

  var stride = Cases.empty()
  stride.set_from(one, Run { first, count })
  stride
}
