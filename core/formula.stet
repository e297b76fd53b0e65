// How the position that a slice starts at follows the length.
//
// A start can depend on remainders: the last of every tenth item is at `10 * ((n - 1) / 10)`. One
// formula covers all the remainders, so a large step takes no more room than a small one.

import big { Integer }
import ./numbers { Whole, one, zero }
import ./odometer {
  can_add_wheel, is_continued, is_odometer, is_plain_wheel, nesting_begins, nesting_goes_on,
  next_wheel_fits, same_wheel,
}
import ./quotient { Quotient }
import ./wheels { drives }

pub data Term { weight: Integer, quotient: Quotient }

// A constant plus multiples of quotients of the length. Like terms are collected and those that
// cancel are dropped, so that reversing a slice twice gives back its formula.
pub type Formula { pub readonly constant: Integer, pub readonly terms: List<Term> }

pub spec fn Term.at(self, length: Int) -> Int { @weight.value() * @quotient.at(length) }

pub spec fn total(terms: [Term], length: Int) -> Int { terms.sum(term => term.at(length)) }

pub spec fn Formula.at(self, length: Int) -> Int { @constant.value() + total(@terms, length) }

pub fn Formula.fixed(constant: Integer) -> Formula {
  claim every n: Whole { result.at(n.value) == constant.value() }
  claim result.terms.is_empty()

  Formula { constant, terms: [] }
}

pub fn Formula.evaluate(self, length: Integer) -> Integer {
  claim result.value() == @at(length.value())

  var sum = copy @constant
  for index, term in @terms {
    invariant sum.value() == @constant.value() + total(@terms[..index], length.value())

    sum = sum.add(term.weight.mul(term.quotient.evaluate(length)))
  }

  sum
}

// Adds `weight * quotient`.
pub fn Formula.add(edit self, weight: Integer, quotient: Quotient) {
  claim every n: Whole {
    @at(n.value) == (old self).at(n.value) + weight.value() * quotient.at(n.value)
  }

  claim if quotient.trend == 0 { @terms == old @terms }
  claim if can_add_wheel(old @terms, weight.value(), quotient) {
    can_add_wheel(@terms, -weight.value(), quotient)
  }

  if quotient.trend == 0 {
    @constant = @constant.add(weight.mul(quotient.evaluate(zero)))
  } else if quotient.trend > 0 {
    @add_rising(weight, quotient)
  } else {
    @add_rising(weight.neg(), quotient.negated())
  }
}

// Every term rises and is 0 at length 0, so like terms have equal quotients.
fn Formula.add_rising(edit self, weight: Integer, quotient: Quotient) {
  claim every n: Whole {
    @at(n.value) == (old self).at(n.value) + weight.value() * quotient.at(n.value)
  }

  claim if quotient.trend > 0 and can_add_wheel(old @terms, weight.value(), quotient) {
    can_add_wheel(@terms, -weight.value(), quotient)
  }

  initial = quotient.evaluate(zero)
  growth = quotient.add_and_divide(initial.neg(), one)
  prove every n: Whole { quotient.at(n.value) == growth.at(n.value) + initial.value() }
  prove if quotient.trend > 0 { is_plain_wheel(growth) }
  prove drives(quotient, growth) and drives(growth, quotient)

  @constant = @constant.add(weight.mul(initial))
  collect(edit @terms, Term { weight, quotient: growth })
}

fn collect(edit terms: List<Term>, added: Term) {
  claim every n: Whole {
    total(terms, n.value) == total(old terms, n.value) + added.at(n.value)
  }

  spec fits = is_plain_wheel(added.quotient)
    and can_add_wheel(old terms, added.weight.value(), added.quotient)
  claim if fits { can_add_wheel(terms, -added.weight.value(), added.quotient) }

  // Only the slowest wheel can be the same as the new one, and then their weights cancel.
  prove every term in terms {
    if fits and term.quotient.divisor.value() == added.quotient.divisor.value() {
      term.quotient == added.quotient
    }
  } by {
    same_wheel(term.quotient, added.quotient)
  }

  index = terms.find_where(term => term.quotient == added.quotient) else {
    terms.push(added)
    return
  }

  weight = terms[index].weight.add(added.weight)
  prove if fits { index == terms.size - 1 and weight.value() == 0 }
  if weight.is_zero() { terms.remove(index) } else { terms[index].weight = weight }
}

// Adds `scale * other`, with `length` put in place of the length in `other`.
pub fn Formula.add_substituted(edit self, scale: Integer, other: Formula, length: Quotient) {
  claim every n: Whole {
    @at(n.value) == (old self).at(n.value) + scale.value() * other.at(length.at(n.value))
  }

  spec fits = can_add_wheel(old @terms, scale.value(), length) and is_odometer(other.terms)
  claim if length.trend == 0 { @terms == old @terms }
  claim if fits { is_continued(@terms, (old @terms).size, other.terms, length) }

  @constant = @constant.add(scale.mul(other.constant))
  proof if fits { nesting_begins(@terms, other.terms[..0], length) }
  for index, term in other.terms {
    invariant every n: Whole {
      @at(n.value)
        == (old self).at(n.value) + scale.value() * (
          other.constant.value() + total(other.terms[..index], length.at(n.value))
        )
    }

    // Each of the other formula's wheels becomes this one's next.
    invariant if fits {
      is_continued(@terms, (old @terms).size, other.terms[..index], length)
    }

    (weight, wheel) = (scale.mul(term.weight), term.quotient.substitute(length))
    spec before = @terms
    @add(weight, wheel)
    proof if fits {
      next_wheel_fits(
        before,
        (old @terms).size,
        other.terms[..index],
        length,
        scale.value(),
        term.weight.value(),
        term.quotient,
        wheel,
      )
      nesting_goes_on(@terms, (old @terms).size, other.terms[..index + 1], length, wheel)
    }
  }
}
