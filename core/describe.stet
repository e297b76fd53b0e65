// Writes a slice's cases for people to read. The length is called n.

import big { Integer }
import ./cases { Cases, Run }
import ./formula { Formula }
import ./numbers { one }
import ./quotient { Quotient, Trend }

// Returns a line for each case.
pub fn lines(by_length: Cases, step: Integer) -> List<Text> {
  List.filled_by(by_length.list.size, index => {
    case = by_length.list[index]
    "{range_text(case.from, by_length.end_of(index))}: {run_text(case.run, step)}"
  })
}

fn range_text(from: Integer, end: Integer?) -> Text {
  limit = end else return "{from} <= n"
  "{from} <= n < {limit}"
}

fn run_text(run: Run, step: Integer) -> Text {
  if run == Run.empty() { return "nothing" }
  "first {formula_text(run.first)}, step {step}, count {quotient_text(run.count, "/")}"
}

// A term's weight is its divisor or minus that, and `d * (x / d)` is shown as `x - x % d`.
fn formula_text(formula: Formula) -> Text {
  var trend = 0, offset = copy formula.constant, remainders = ""
  for term in formula.terms {
    if term.weight.abs() != term.quotient.divisor { panic("a start moves by whole steps") }
    sign = term.weight.sign()
    trend += sign
    offset = offset.add(term.quotient.offset.mul_int(sign))
    if term.quotient.divisor != one {
      remainders.add(" {if sign > 0 { "-" } else { "+" }} {quotient_text(term.quotient, "%")}")
    }
  }

  (linear_text(trend, offset) + remainders).trim_prefix("0 + ")
}

fn quotient_text(quotient: Quotient, operator: Str) -> Text {
  dividend = linear_text(quotient.trend, quotient.offset)
  if quotient.divisor == one { return dividend }
  "{if dividend == "n" { "n" } else { "({dividend})" }} {operator} {quotient.divisor}"
}

fn linear_text(trend: Trend, offset: Integer) -> Text {
  if trend == 0 { return "{offset}" }
  if trend < 0 { return "{offset} - n" }
  if offset.is_zero() { return "n" }
  "n {if offset.negative { "-" } else { "+" }} {offset.abs()}"
}
