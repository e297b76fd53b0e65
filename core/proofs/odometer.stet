// Why an odometer stays one when another is put inside it.

part of odometer

// Like `drives`, for the wheel that has `length` in place of the length in `inner`.
pub spec fn drives_nested(fine: Quotient, inner: Quotient, length: Quotient) -> Bool {
  fine.divisor.value() <= length.divisor.value() * inner.divisor.value() and every a: Whole {
    every b: Whole {
      if fine.at(a.value) == fine.at(b.value) {
        inner.at(length.at(a.value)) == inner.at(length.at(b.value))
      }
    }
  }
}

// `terms` is an odometer that had `size` wheels, and then got those of `inner`, driven by `length`.
pub spec fn is_continued(terms: [Term], size: Int, inner: [Term], length: Quotient) -> Bool {
  opaque

  claim if result {
    is_odometer(terms) and sign_at(terms.size) == sign_at(size + inner.size)
  }

  is_odometer(terms)
    and sign_at(terms.size) == sign_at(size + inner.size)
    and every next: Quotient {
      if all_drive(inner, next) {
        every term in terms { drives_nested(term.quotient, next, length) }
      }
    }
}

// Nothing has been added yet.
pub proof fn nesting_begins(terms: [Term], inner: [Term], length: Quotient) {
  require is_odometer(terms), all_drive(terms, length), inner.is_empty()
  claim is_continued(terms, terms.size, inner, length)
}

// `wheel` is `inner` with `length` in place of the length.
pub spec fn is_nested(wheel: Quotient, inner: Quotient, length: Quotient) -> Bool {
  wheel.trend == inner.trend * length.trend
    and wheel.divisor.value() == length.divisor.value() * inner.divisor.value()
    and every n: Whole { wheel.at(n.value) == inner.at(length.at(n.value)) }
}

// A wheel that could follow the inner ones can follow them in the combined odometer too.
pub proof fn next_wheel_fits(
  terms: [Term],
  size: Int,
  inner: [Term],
  length: Quotient,
  scale: Int,
  weight: Int,
  next: Quotient,
  wheel: Quotient,
) {
  require is_continued(terms, size, inner, length), can_add_wheel(inner, weight, next), size >= 0
  require scale * length.trend == sign_at(size) * length.divisor.value()
  require is_nested(wheel, next, length)
  claim can_add_wheel(terms, scale * weight, wheel)

  prove every term in terms { drives_nested(term.quotient, next, length) }
  prove all_drive(terms, wheel)
}

// The last of the inner wheels has just been added.
pub proof fn nesting_goes_on(
  terms: [Term],
  size: Int,
  inner: [Term],
  length: Quotient,
  wheel: Quotient,
) {
  require inner.size > 0, is_nested(wheel, inner[inner.size - 1].quotient, length)
  require is_odometer(terms),
    all_drive(terms, wheel),
    sign_at(terms.size) == sign_at(size + inner.size)
  claim is_continued(terms, size, inner, length)

  prove every next: Quotient {
    if all_drive(inner, next) {
      every term in terms { drives_nested(term.quotient, next, length) }
    }
  }
}

// Two wheels that tick together are spelled alike, so their terms are collected.
pub proof fn same_wheel(fine: Quotient, coarse: Quotient) {
  require is_plain_wheel(fine), is_plain_wheel(coarse), drives(fine, coarse)
  require fine.divisor.value() == coarse.divisor.value()
  claim fine == coarse

  turns_nest(fine, coarse, 0)
  fine.offset.equals_by_value(coarse.offset)
  fine.divisor.equals_by_value(coarse.divisor)
}
