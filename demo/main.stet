// A program that uses the package. A view of a remote log gets three slicing requests before anyone
// knows how long the log is.

import slices { Reader, Slice }

fn main() {
  // Skip the heading, keep every second line, and show the latest three of those, newest first.
  view = Slice().drop_first(1).step_by(2).then(Slice(-1, -4, -1))
  Console.print("{view}\n")

  for length in [4, 9, 1_000_000_000_000] {
    Console.print("Of {length} lines, fetch {view.resolve(length).list()}")
  }

  Console.print("Independent of length: {view.is_independent_of_length()}")
  match view.hold_back() {
    :at_most(count) => Console.print("One pass needs room for {count} lines")
    :unbounded => Console.print("One pass needs more room the longer the log is")
  }

  var reader = Reader<Text>.new(view)
  for number in 0..100 {
    if reader.has_enough() { break }
    reader.push("line {number}")
    while reader.next() is some(line) { Console.print(line) }
  }

  for line in reader.finish() { Console.print(line) }
}
