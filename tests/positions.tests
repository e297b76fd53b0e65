import slices { Length, Slice }
import ./model { Request, all_requests, combined, numbers, picked_in_turn }

test "a negative number isn't among the positions" {
  picked = Slice().first(3).resolve(5)
  expect not picked.has(picked.first - 1)
}

test "a huge selection can be asked about at once" {
  picked = Slice().drop_last(3).step_by(-2).resolve(1_000_000_000_000)
  expect picked.last() == 0
  expect picked.has(2) and not picked.has(1)
}

test "positions answer as their list does, for any Int" {
  tried = numbers(-10, 20) + [Int.min_value(), Int.max_value()]
  for request in all_requests(4, 3) {
    slice = combined([request])
    for length in 0..=10 {
      (picked, listed) = (slice.resolve(length), picked_in_turn([request], length))
      expect picked.first() == listed.first() and picked.last() == listed.last()
      for number in tried {
        expect picked.has(number) == listed.has(number)
        expect picked.get(number) == listed.get(number)
      }
    }
  }
}

test "positions that are too many to list have what get gives, and nothing beside it" (
  request: Request,
  length: Length,
) {
  picked = combined([request]).resolve(length)
  expect picked.last() == picked.get(picked.count - 1)
  for index in [0, picked.count / 2, picked.count - 1] {
    position = picked.get(index) else continue
    direction = picked.step.sign()
    for offset in -1..=1 {
      nearby = position + offset * direction
      expect picked.has(nearby) == (picked.get(index + offset) == nearby)
    }
  }
}
