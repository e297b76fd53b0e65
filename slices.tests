expect Slice.between(:front(1), :back(2)).pick(["a", "b", "c", "d", "e"]) == ["b", "c"]

test "a start from the back overtakes a stop from the front" {
  slice = Slice.between(:back(3), :front(5))
  expect slice.resolve(2).list() == [0, 1]
  expect slice.resolve(5).list() == [2, 3, 4]
  expect slice.resolve(7).list() == [4]
  expect slice.resolve(8).list() == []
}

test "no items from the back is the back, and not the front" {
  expect Slice.between(:front(0), :back(0)).resolve(3).list() == [0, 1, 2]
  expect Slice.between(:back(0), :back(0)).resolve(3).list() == []
}

test "get finds only the positions that were picked" {
  picked = Slice.between(:back(2), :back(0)).resolve(Int.max_value())
  expect picked.get(1) == Int.max_value() - 1
  expect picked.get(each(-1, 2, Int.min_value(), Int.max_value())) is none
}

test "an end can be given as an Int" (distance: Length) {
  expect Slice.between(:front(0), :front(distance)).resolve(Int.max_value()).count == distance
}

test "a later slice counts its ends within what the earlier one picked" {
  slice = Slice.between(:front(2), :front(8)).then(Slice.between(:back(3), :back(1)))
  expect slice.resolve(3).list() == []
  expect slice.resolve(4).list() == [2]
  expect slice.resolve(6).list() == [3, 4]
  expect slice.resolve(100).list() == [5, 6]
}

test "a step that makes no difference leaves no case behind" {
  first_five = Slice.between(:front(0), :front(5))
  expect Slice.between(:front(0), :front(10)).then(first_five) == first_five
}

test "the named steps" {
  expect Slice().first(2).resolve(5).list() == [0, 1]
  expect Slice().last(2).resolve(5).list() == [3, 4]
  expect Slice().drop_first(2).resolve(5).list() == [2, 3, 4]
  expect Slice().drop_last(2).resolve(5).list() == [0, 1, 2]
  expect Slice().last(0).resolve(5).list() == []
  expect Slice().drop_last(0) == Slice()
}

test "every second one backward isn't the reverse of every second one" {
  expect Slice().step_by(-2).resolve(6).list() == [5, 3, 1]
  expect Slice().step_by(2).reversed().resolve(6).list() == [4, 2, 0]
}

test "reversing twice gives back the very same cases" (start: Int?, stop: Int?, step: Step) {
  slice = Slice(start, stop, step)
  expect slice.reversed().reversed() == slice
}

test "neither a large step nor a long chain needs more cases" {
  expect Slice().step_by(1_000_000).reversed().case_count() == 2

  var slice = Slice()
  for _ in 0..1000 { slice = slice.drop_first(1).reversed() }
  expect slice == Slice(500, -500)
}

test "a slice shows its cases" {
  expect "{Slice(-3, 5)}".lines() == [
    "0 <= n < 1: nothing",
    "1 <= n < 3: first 0, step 1, count n",
    "3 <= n < 5: first n - 3, step 1, count 3",
    "5 <= n < 8: first n - 3, step 1, count 8 - n",
    "8 <= n: nothing",
  ]
}

test "a chain shows a line for each case, and no more" {
  expect "{Slice().drop_first(1).step_by(2).last(3).reversed()}".split('\n').list() == [
    "0 <= n < 2: nothing",
    "2 <= n < 6: first n - 1 - n % 2, step -2, count n / 2",
    "6 <= n: first n - 1 - n % 2, step -2, count 3",
  ]
}

test "a start is shown with its remainders" {
  expect "{Slice(step: 10).reversed()}".ends_with(
    "first n - 1 - (n + 9) % 10, step -10, count (n + 9) / 10"
  )
  expect "{Slice(-2, step: -2).last(1)}".ends_with("2 <= n: first n % 2, step -2, count 1")
}

test "a loop visits the positions in order" (start: Int?, stop: Int?, step: Step, length: u8) {
  picked = Slice(start, stop, step).resolve(length)
  var visited = List<Int>()
  for position in picked { visited.push(position) }
  expect visited == picked.list()
}
