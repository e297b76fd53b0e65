// Which pages a fetch asks for when it's given a guess at the length, and when it isn't.

import slices { Slice }
import ./service { Service }

// These were recorded before a fetch took guesses, and have to stay as they are.
test "with no guess, a search asks for the pages that it always has" {
  last_three = Slice().last(3)
  cases: List<(Slice, Int, List<Int>)> = [
    (last_three, 0, [0]),
    (last_three, 7, [0]),
    (last_three, 10, [0, 2, 1]),
    (last_three, 30, [0, 2, 6, 4, 3]),
    (last_three, 47, [0, 2, 6, 4]),
    (last_three, 1000, [0, 2, 6, 14, 30, 62, 126, 94, 110, 102, 98, 100, 99]),
    (Slice().reversed(), 47, [0, 2, 6, 4, 3, 1]),
    (Slice().drop_last(3).step_by(20), 95, [0, 2, 6, 14, 10, 8, 9, 4]),
    (Slice().first(500).reversed(), 47, [49, 0, 2, 6, 4, 3, 1]),
  ]

  for (slice, length, pages) in cases { expect Service { length }.fetch(slice).pages == pages }
}
