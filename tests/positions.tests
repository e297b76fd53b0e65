import slices { Slice }

test "a negative number isn't among the positions" {
  picked = Slice().first(3).resolve(5)
  expect not picked.has(picked.first - 1)
}

test "a huge selection can be asked about at once" {
  picked = Slice().drop_last(3).step_by(-2).resolve(1_000_000_000_000)
  expect picked.last() == 0
  expect picked.has(2) and not picked.has(1)
}
