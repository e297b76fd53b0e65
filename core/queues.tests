import ./positions { evenly_spaced }
import ./spread { widened }

// Holds the items 0, 10, 20 and so on.
fn holding(count: Size) -> Queues<Int> {
  var queues = Queues<Int>.new()
  for position in 0..count { queues.push(10 * position, is_wanted: true) }
  queues
}

fn Queues.held_positions(self) -> List<Int> { @held.map(held => Int(held.position)) }

test "only the wanted positions stay, whether or not the spacing widens" {
  step = each(1, 2)
  var queues = holding(9)
  wanted = evenly_spaced(2, step, 3)
  queues.keep_only(widened(none, wanted), widened(none, evenly_spaced(0, 1, 9)))
  expect queues.held_positions() == wanted.list()
}

test "a backward release drops what it passes, and keeps what's still ahead" {
  var queues = holding(7)
  queues.release_all(evenly_spaced(5, -3, 2), is_backward: true)
  expect queues.held_positions() == [0, 1]
  expect queues.into_ready() == [50, 20]
}

test "the oldest item is either released or dropped" {
  var queues = holding(3)
  queues.decide_oldest(is_picked: false)
  queues.decide_oldest(is_picked: true)
  expect queues.oldest() == 2
  expect queues.take_ready() == 10 and queues.take_ready() is none
}
