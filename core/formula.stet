// How the position that a slice starts at follows the length.
//
// A start can depend on remainders: the last of every tenth item is at `10 * ((n - 1) / 10)`. One
// formula covers all the remainders, so a large step takes no more room than a small one.

import big { Integer }
import ./numbers { Whole, one, zero }
import ./quotient { Quotient }

pub data Term { weight: Integer, quotient: Quotient }

// A constant plus multiples of quotients of the length. Like terms are collected and those that
// cancel are dropped, so that reversing a slice twice gives back its formula.
pub type Formula { pub readonly constant: Integer, pub readonly terms: List<Term> }

pub spec fn Term.at(self, length: Int) -> Int { @weight.value() * @quotient.at(length) }

pub spec fn total(terms: [Term], length: Int) -> Int { terms.sum(term => term.at(length)) }

pub spec fn Formula.at(self, length: Int) -> Int { @constant.value() + total(@terms, length) }

pub fn Formula.fixed(constant: Integer) -> Formula {
  claim every n: Whole { result.at(n.value) == constant.value() }

  Formula { constant, terms: [] }
}

pub fn Formula.evaluate(self, length: Integer) -> Integer {
  claim result.value() == @at(length.value())

  var sum = copy @constant
  for index, term in @terms {
    invariant sum.value() == @constant.value() + total(@terms[..index], length.value())

    sum = sum.add(term.weight.mul(term.quotient.evaluate(length)))
  }

  sum
}

// Adds `weight * quotient`.
pub fn Formula.add(edit self, weight: Integer, quotient: Quotient) {
  claim every n: Whole {
    @at(n.value) == (old self).at(n.value) + weight.value() * quotient.at(n.value)
  }

  if quotient.trend == 0 {
    @constant = @constant.add(weight.mul(quotient.evaluate(zero)))
  } else if quotient.trend > 0 {
    @add_rising(weight, quotient)
  } else {
    @add_rising(weight.neg(), quotient.negated())
  }
}

// Every term rises and is 0 at length 0, so like terms have equal quotients.
fn Formula.add_rising(edit self, weight: Integer, quotient: Quotient) {
  claim every n: Whole {
    @at(n.value) == (old self).at(n.value) + weight.value() * quotient.at(n.value)
  }

  initial = quotient.evaluate(zero)
  growth = quotient.add_and_divide(initial.neg(), one)
  prove every n: Whole { quotient.at(n.value) == growth.at(n.value) + initial.value() }

  @constant = @constant.add(weight.mul(initial))
  collect(edit @terms, Term { weight, quotient: growth })
}

fn collect(edit terms: List<Term>, added: Term) {
  claim every n: Whole {
    total(terms, n.value) == total(old terms, n.value) + added.at(n.value)
  }

  index = terms.find_where(term => term.quotient == added.quotient) else {
    terms.push(added)
    return
  }

  weight = terms[index].weight.add(added.weight)
  if weight.is_zero() { terms.remove(index) } else { terms[index].weight = weight }
}

// Adds `scale * other`, with `length` put in place of the length in `other`.
pub fn Formula.add_substituted(edit self, scale: Integer, other: Formula, length: Quotient) {
  claim every n: Whole {
    @at(n.value) == (old self).at(n.value) + scale.value() * other.at(length.at(n.value))
  }

  @constant = @constant.add(scale.mul(other.constant))
  for index, term in other.terms {
    invariant every n: Whole {
      @at(n.value)
        == (old self).at(n.value) + scale.value() * (
          other.constant.value() + total(other.terms[..index], length.at(n.value))
        )
    }

    @add(scale.mul(term.weight), term.quotient.substitute(length))
  }
}
