import ./formula { Formula }
import ./numbers { one, zero }

// A single item, at the length's remainder by `divisor`.
fn remainder_run(divisor: Int) -> Run {
  length = Quotient.linear(1, zero)
  var first = Formula.fixed(zero)
  first.add(one, length)
  first.add(Integer.from_int(-divisor), length.add_and_divide(zero, Integer.from_int(divisor)))
  Run { first, count: Quotient.linear(0, one) }
}

test "a move by one is shown even when the first and last ticks both carry" {
  // Without second ticks, these starts would all be 0 or 9, and a reader would drop 1 to 8.
  expect landmarks(remainder_run(10), 9, 100) == [9, 10, 11, 19, 20, 99, 100]
}

test "a range of one length is its own landmark" {
  length = each(0, 10, Int.max_value())
  expect landmarks(remainder_run(10), length, length) == [length]
}

test "ticks beyond the largest Int are left out" {
  most = Int.max_value()
  expect landmarks(remainder_run(most), 5, most) == [5, 6, 7, most - 1, most]
}
