import ./positions { evenly_spaced }

test "items wait for the selection, and then for those that come before them in it" {
  picked = evenly_spaced(6, -2, 4)
  var stock = Stock<Text>.new()
  stock.add(0, ["a", "b"])
  stock.add(6, ["g"])
  expect stock.held.size == 3 and stock.take_ready() is none

  stock.select(picked)
  expect stock.held.keys() == [0]
  expect stock.take_ready() == "g" and stock.take_ready() is none

  stock.add(2, ["c", "d", "e", "f"])
  stock.select(picked)
  expect stock.held.size == 0 and stock.ready == Deque<Text>.of(["e", "c", "a"])
}
