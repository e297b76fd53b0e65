// Measures the room that a reader or a fetch uses by counting the items that it hasn't dropped.

import slices { Fetch, Reader, Slice }
import ./model {
  Request, all_requests, combined, horizon, least_held, random_chain, striding_chain,
}
import ./fetch/service { Service }

port Bin {
  note_dropped()
}

type CountingBin { dropped: Size = 0 }

CountingBin is Bin {
  fn note_dropped(edit self) { @dropped += 1 }
}

unique type Item { position: Int } cleanup Bin.note_dropped()

// Returns how many items are still alive after each push, once the ready ones have been taken.
fn room_used(slice: Slice, length: Size) -> List<Int> {
  earlier = Bin.dropped
  var reader = Reader<Item>.new(slice), used: List<Int> = [0]
  for position in 0..length {
    reader.push(Item { position })
    while reader.next() is not none {}
    alive = position + 1 - (Bin.dropped - earlier)
    expect reader.held_count() == alive
    used.push(alive)
  }

  used
}

fn check_room(requests: [Request], length: Size) {
  slice = combined(requests)
  (room, least) = (slice.hold_back(), least_held(requests, length))
  for pushed, alive in room_used(slice, length) {
    expect alive >= least[pushed]
    if room is :at_most(count) { expect alive <= count }
  }
}

with Bin = CountingBin {}

test "familiar selections keep just the items that they need" {
  expect room_used(Slice().last(3), 5) == [0, 1, 2, 3, 3, 3]
  expect room_used(Slice().step_by(3).last(2), 8) == [0, 1, 1, 1, 2, 2, 2, 2, 2]
  expect room_used(Slice().first(3).reversed(), 4) == [0, 1, 2, 0, 0]
  expect room_used(Slice().reversed(), 3) == [0, 1, 2, 3]
  expect room_used(Slice(), 3) == [0, 0, 0, 0]
}

test "a small slice's reader keeps as many items as it says, within the hold-back" {
  for request in all_requests(6, 4) { check_room([request], 18) }
}

test "a chain's reader keeps as many items as it says, within the hold-back" (seed: u64) {
  check_room(random_chain(seed), 80)
  check_room(striding_chain(seed), 200)
}

fn check_filled(requests: [Request]) {
  slice = combined(requests)
  :at_most(room) = slice.hold_back() else return
  (calm, period) = horizon(requests)
  expect room_used(slice, calm + period).max() == room
}

test "a reader fills all the room that it asks for, if the input is long enough" (seed: u64) {
  check_filled(random_chain(seed))
  check_filled(striding_chain(seed))
}

test "a fetch keeps as many items as it says, even if they can't be copied" (
  seed: u64,
  length: u8,
) {
  service = Service { length, page_size: each(1, 4) }
  var fetch = Fetch<Item>.new(combined(random_chain(seed)), service.page_size), supplied = 0
  while fetch.wanted_page() is some(page) {
    positions = service.page(page)
    fetch.supply(page, positions.map(position => Item { position }))
    supplied += positions.size
    while fetch.next() is not none {}
    expect fetch.held_count() == supplied - Bin.dropped
  }

  expect Bin.dropped == supplied
}
