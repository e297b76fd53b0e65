// The laws about a fetch would also hold of a caller that did nothing. These show that it acts.

const five: [Int] = [10, 11, 12, 13, 14]

test "a caller's length or guess chooses which pages it answers" {
  last_one = Slice().last(1)
  expect fetch_in_pages(last_one, five, 2, []) == ([14], [0, 2])
  expect fetch_in_pages(last_one, five, 2, [each(Action.tell, :guess(5))]) == ([14], [2])
  expect fetch_in_pages(last_one, five, 2, [:ask, :tell, :answer, :answer]) == ([14], [0, 2])
}

test "a caller carries on after a refused reply" {
  expect fetch_in_any_order(Slice(), five, 3, [:reply(1), :reply(0), :reply(0), :next])
    == ([10, 11, 12], false)
  expect fetch_in_any_order(Slice(), five, 3, [:reply(0), :reply(1)])
    == ([10, 11, 12, 13, 14], true)
}

test "a caller sees the items that came while it waited" {
  last_one = Slice().last(1)
  expect fetch_while_growing(last_one, five, 9, 2, [:ask, :wait(1), :answer, :wait(1)]) == ([12], 4)
  expect fetch_while_growing(last_one, five, 9, 2, [:ask]) is none
}
