// Finds the length from which a selection no longer changes.

import big { Integer }
import ./cases { Case, Cases }
import ./formula { total }
import ./numbers { Whole, larger }

pub spec fn picks_alike(ranges: Cases, length: Int, other_length: Int) -> Bool {
  (run, other) = (ranges.at(length), ranges.at(other_length))
  run.count.at(length) == other.count.at(other_length)
    and (run.count.at(length) == 0 or run.first.at(length) == other.first.at(other_length))
}

// Returns the least such length, or none if the selection never stops changing.
pub fn settled_from(ranges: Cases) -> Integer? {
  claim if result is some(from) {
    from.value() >= 0 and every n: Whole {
      n.value < from.value() or picks_alike(ranges, n.value, from.value())
    }
  }

  claim if result is some(from) {
    from.value() == 0 or not picks_alike(ranges, from.value() - 1, from.value())
  }

  claim result is none
    or (ranges.last().run.count.trend == 0 and ranges.last().run.first.terms.is_empty())

  last = ranges.last()
  if last.run.count.trend != 0 or not last.run.first.terms.is_empty() { return none }
  (first, count) = (last.run.first.evaluate(last.from), last.run.count.evaluate(last.from))

  // It may settle before the last case begins: `[:10][::2]` has all of its items at length 9.
  var from = last.from
  while not from.is_zero() {
    decreases from.value()
    invariant every n: Whole {
      n.value < from.value() or picks_alike(ranges, n.value, last.from.value())
    }

    shorter = from.sub_int(1)
    case = ranges.list[ranges.find(shorter)]
    if case.run.count.evaluate(shorter).compare(count) != 0 { break }
    if not count.is_zero() and case.run.first.evaluate(shorter).compare(first) != 0 { break }
    from = unchanged_since(case, shorter)
  }

  from
}

// Goes back from `length` for as long as none of the case's quotients changes.
fn unchanged_since(case: Case, length: Integer) -> Integer {
  proved require length.value() >= 0, case.from.value() <= length.value()
  claim case.from.value() <= result.value() <= length.value()
  claim every n: Whole {
    if result.value() <= n.value <= length.value() {
      case.run.count.at(n.value) == case.run.count.at(length.value())
        and case.run.first.at(n.value) == case.run.first.at(length.value())
    }
  }

  terms = case.run.first.terms
  var since = larger(case.from, case.run.count.level_since(length))
  for index, term in terms {
    invariant case.from.value() <= since.value() <= length.value()
    invariant every n: Whole {
      if since.value() <= n.value <= length.value() {
        case.run.count.at(n.value) == case.run.count.at(length.value())
          and total(terms[..index], n.value) == total(terms[..index], length.value())
      }
    }

    since = larger(since, term.quotient.level_since(length))
  }

  since
}
