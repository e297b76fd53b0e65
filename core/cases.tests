fn Cases.set_count(edit self, from: Size, count: Size) {
  run = Run { ..Run.empty(), count: Quotient.linear(0, Integer.from_int(count)) }
  @set_from(Integer.from_int(from), run)
}

type Small = Int where 0 <= it <= 5

test "the latest setting wins, and neighbors that agree are one case" (
  settings: List<(Small, Small)>,
) {
  var ranges = Cases.empty(), counts = [0; 7]
  for (from, count) in settings {
    ranges.set_count(from, count)
    for length in from..counts.size { counts[length] = count }
  }

  for length, count in counts {
    case = ranges.list[ranges.find(Integer.from_int(length))]
    expect case.run.count.evaluate(zero).to_int() == count
  }

  var distinct = copy counts[..]
  distinct.dedup()
  expect ranges.list.size == distinct.size
}

test "only the last case has no end" {
  var ranges = Cases.empty()
  ranges.set_count(4, 1)
  expect ranges.end_of(0) == Integer.from_int(4)
  expect ranges.end_of(1) is none
}
