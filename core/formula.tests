fn values(formula: Formula) -> List<Int?> {
  List.filled_by(7, n => formula.evaluate(Integer.from_int(n)).to_int())
}

fn length_over(divisor: Int) -> Quotient {
  Quotient.linear(1, zero).add_and_divide(zero, Integer.from_int(divisor))
}

fn remainder_by(divisor: Int) -> Formula {
  var formula = Formula.fixed(zero)
  formula.add(one, length_over(1))
  formula.add(Integer.from_int(-divisor), length_over(divisor))
  formula
}

expect values(remainder_by(3)) == [0, 1, 2, 0, 1, 2, 0]

test "terms that cancel are dropped, however they were spelled" {
  var formula = Formula.fixed(zero)
  formula.add(one, length_over(3).add_and_divide(one, one))
  formula.add(one, length_over(3).negated())
  expect formula == Formula.fixed(one)
}

test "a quotient can stand in for the length" {
  var formula = Formula.fixed(one)
  formula.add_substituted(Integer.from_int(10), remainder_by(3), length_over(2))
  expect values(formula) == [1, 1, 11, 11, 21, 21, 1]
}
