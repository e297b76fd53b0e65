fn values(quotient: Quotient) -> List<Int?> {
  List.filled_by(7, n => quotient.evaluate(Integer.from_int(n)).to_int())
}

// (length - 2) / 3
fn thirds() -> Quotient {
  Quotient.linear(1, zero).add_and_divide(Integer.from_int(-2), Integer.from_int(3))
}

test "a quotient rounds down, even below 0" {
  expect values(thirds()) == [-1, -1, 0, 0, 0, 1, 1]
  expect values(thirds().negated()) == [1, 1, 0, 0, 0, -1, -1]
}

test "a quotient of a quotient is one quotient" {
  falling_halves =
    Quotient.linear(-1, zero).add_and_divide(Integer.from_int(4), Integer.from_int(2))
  expect values(falling_halves.substitute(thirds())) == [2, 2, 2, 2, 2, 1, 1]
}

test "equal constants are spelled alike" {
  expect thirds().substitute(Quotient.linear(0, Integer.from_int(6))) == Quotient.linear(0, one)
}
