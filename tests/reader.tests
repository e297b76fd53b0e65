import slices { Reader, Slice }
import ./model {
  Request, all_requests, combined, picked_in_turn, random_chain, settling_length, striding_chain,
}

// Reads `length` items in one pass, within the room that `hold_back` asks for.
fn read_once(slice: Slice, length: Size) -> List<Int> {
  room = slice.hold_back()
  var reader = Reader<Int>.new(slice), output = List<Int>()
  for position in 0..length {
    reader.push(position)
    while reader.next() is some(item) { output.push(item) }
    if room is :at_most(count) { expect reader.held_count() <= count }
    if reader.has_enough() { expect reader.held_count() == 0 }
  }

  output + reader.finish()
}

fn check_reading(requests: [Request], longest: Size) {
  slice = combined(requests)
  for length in 0..=longest {
    expect read_once(slice, length) == picked_in_turn(requests, length)
  }
}

test "one pass gives every small slice's selection" {
  for request in all_requests(6, 4) { check_reading([request], 18) }
}

test "one pass gives a chain's selection" (seed: u64) { check_reading(random_chain(seed), 80) }

test "one pass gives a striding chain's selection" (seed: u64) {
  check_reading(striding_chain(seed), 200)
}

test "one pass keeps a start that's highest just before a remainder's last turn" {
  check_reading([Request { stop: 24 }, Request { step: -7 }, Request { step: -2 }], 30)
}

test "one pass keeps a start that depends on three quotients" {
  check_reading(
    [
      Request { step: -1 },
      Request { start: 1, step: 3 },
      Request { step: -5 },
      Request { start: -3 },
    ],
    200,
  )
}

test "a reader copes with any Int" (requests: List<Request>) { check_reading(requests, 8) }

test "an item comes out as soon as it can't be among the last two" {
  var reader = Reader<Text>.new(Slice().drop_last(2))
  reader.push("a")
  reader.push("b")
  expect reader.next() is none
  reader.push("c")
  expect reader.next() == "a"
  expect reader.next() is none
  expect reader.finish() == []
}

test "an item can be certain and still not be ready" {
  slice = Slice(stop: 0, step: -1).then(Slice(5)).then(Slice(-9)).then(Slice(-4, 7))
  for length in 10..100 { expect slice.resolve(length).list().starts_with([4, 3]) }

  var reader = Reader<Int>.new(slice)
  for position in 0..12 { reader.push(position) }
  expect reader.next() is none and reader.finish().starts_with([4, 3])
}

test "finish returns what was ready but not taken" {
  var reader = Reader<Int>.new(Slice().step_by(2))
  for position in 0..5 { reader.push(position) }
  expect reader.finish() == [0, 2, 4]
}

test "an endless input can be left once the slice has settled" {
  var reader = Reader<Int>.new(Slice().first(10).step_by(3).reversed()), position = 0
  while not reader.has_enough() {
    reader.push(position)
    position += 1
  }

  expect position == 10 and reader.finish() == [9, 6, 3, 0]
}

test "a reader has enough just when no longer input would change the selection" (seed: u64) {
  requests = each(random_chain(seed), striding_chain(seed))
  from = settling_length(requests)
  var reader = Reader<Int>.new(combined(requests))
  for length in 0..1000 {
    expect reader.has_enough() == (from is some(least) and length >= least)
    reader.push(length)
  }
}

test "a reader that holds nothing still needs the rest of a long input" {
  var reader =
    Reader<Int>.new(each(Slice(), Slice(step: 1000), Slice(1 << 50), Slice().first(1 << 50)))
  for position in 0..100_000 {
    reader.push(position)
    _ = reader.next()
    expect not reader.has_enough()
  }
}

unique type Ticket { number: Int }

test "items that can't be copied can be read" {
  var reader = Reader<Ticket>.new(Slice().last(1))
  for number in 0..3 { reader.push(Ticket { number }) }
  expect reader.finish().map(ticket => ticket.number) == [2]
}

test "a long input needs no more room" {
  expect read_once(Slice().step_by(1000).last(3), 1_000_000) == [997_000, 998_000, 999_000]
}
