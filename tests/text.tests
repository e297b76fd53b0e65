// Reads a slice's text as a person would, and works out the positions from it.

import slices { Length, Slice }
import ./model { Request, all_requests, combined, picked_in_turn, random_chain, striding_chain }

// Returns the value of a formula such as "n - 1 - (n + 9) % 10".
fn evaluate(formula: Str, n: Int) -> i128 {
  var rest = formula
  value = read_sum(edit rest, n)
  expect rest == ""
  value
}

fn read_sum(edit rest: Str, n: Int) -> i128 {
  var sum = read_quotient(edit rest, n)
  loop {
    if skip(edit rest, " + ") {
      sum += read_quotient(edit rest, n)
    } else if skip(edit rest, " - ") {
      sum -= read_quotient(edit rest, n)
    } else {
      return sum
    }
  }
}

fn read_quotient(edit rest: Str, n: Int) -> i128 {
  dividend = read_operand(edit rest, n)
  is_remainder = skip(edit rest, " % ")
  if not is_remainder and not skip(edit rest, " / ") { return dividend }

  // Languages differ on how to divide a negative number, so the text mustn't ask for that.
  expect dividend >= 0
  divisor = read_operand(edit rest, n)
  if is_remainder { dividend % divisor } else { dividend / divisor }
}

fn read_operand(edit rest: Str, n: Int) -> i128 {
  if skip(edit rest, "n") { return n }
  if skip(edit rest, "-") { return -read_operand(edit rest, n) }
  if skip(edit rest, "(") {
    value = read_sum(edit rest, n)
    expect skip(edit rest, ")")
    return value
  }

  end = rest.skip(0, digits)
  value = rest[..end].to_int() else panic("a number should start \"{rest}\"")
  rest = rest[end..]
  value
}

const digits = ascii_set("0123456789")

fn skip(edit rest: Str, prefix: Str) -> Bool {
  rest = rest.strip_prefix(prefix) else return false
  true
}

// Whether the line's range, which is "3 <= n" or "3 <= n < 5", has this length.
fn covers(line: Str, n: Int) -> Bool {
  (from, limit) = line.cut(':').0.cut_text(" <= n")
  evaluate(from, n) <= n and (limit == "" or n < evaluate(after(limit else "", " < "), n))
}

fn after(text: Str, label: Str) -> Str {
  text.strip_prefix(label) else panic("\"{text}\" should start with \"{label}\"")
}

// The first position, the step and the count that the text gives for this length.
fn shown_run(text: Str, n: Int) -> (i128, i128, i128) {
  [line] = text.lines().filter(line => covers(line, n)) else panic("one line should cover {n}")
  run = line.cut(':').1 else panic("a line has a colon")
  if run == " nothing" { return (0, 1, 0) }

  [first, step, count] = run.split(',').list() else panic("a run has three parts")
  (
    evaluate(after(first, " first "), n),
    evaluate(after(step, " step "), n),
    evaluate(after(count, " count "), n),
  )
}

fn shown_positions(text: Str, n: Int) -> List<Int> {
  (first, step, count) = shown_run(text, n)
  List.filled_by(Int(count), index => Int(first + index * step))
}

fn check_text(requests: [Request], longest: Size) {
  slice = combined(requests)
  text = "{slice}"
  expect text.lines().size == slice.case_count()
  for length in 0..=longest {
    expect shown_positions(text, length) == picked_in_turn(requests, length)
  }
}

test "the text is read with the usual precedence" {
  expect evaluate("n - 1 - (n + 9) % 10 + n % 4", 15) == 13
  expect evaluate("(8 - n) / 2", 3) == 2
  expect shown_positions("0 <= n < 2: nothing\n2 <= n: first n - 1, step -2, count n / 2", 5)
    == [4, 2]
}

test "each remainder has its own sign" {
  expect "{Slice().step_by(4).step_by(-7).reversed()}".ends_with(
    "first 0 - (n + 3) % 4 + (n + 27) % 28, step 28, count (n + 27) / 28"
  )
}

test "every small slice's text gives the positions that it picks" {
  for request in all_requests(6, 4) { check_text([request], 16) }
}

test "a chain's text gives the positions that it picks" (seed: u64) {
  check_text(random_chain(seed), 60)
  check_text(striding_chain(seed), 200)
}

test "the text holds at lengths too long to list" (seed: u64, length: Length) {
  slice = Slice(step: each(1, 1 << 20, -(1 << 40))).then(combined(striding_chain(seed)))
  (first, step, count) = shown_run("{slice}", length)
  picked = slice.resolve(length)
  expect count == picked.count
  if count > 0 { expect first == picked.first }
  if count > 1 { expect step == picked.step }
}
