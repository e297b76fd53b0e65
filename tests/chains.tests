import slices { Length, Slice }
import ./model { Request, all_requests, combined, picked_in_turn, random_chain }

fn agrees_up_to(longest: Size, slice: Slice, requests: [Request]) -> Bool {
  every length in 0..=longest {
    slice.resolve(length).list() == picked_in_turn(requests, length)
  }
}

test "the model slices as Python does" {
  expect picked_in_turn([Request { stop: -3 }], 5) == [0, 1]
  expect picked_in_turn([Request { step: -2 }], 6) == [5, 3, 1]
  expect picked_in_turn([Request { start: 9, stop: -9, step: -1 }], 3) == [2, 1, 0]
  expect picked_in_turn([Request { start: -9, step: -1 }], 3) == []
  expect picked_in_turn([Request { start: -5, stop: 9, step: 2 }], 4) == [0, 2]
}

test "every small slice picks what the model does" {
  for request in all_requests(6, 4) {
    expect agrees_up_to(16, Slice(request.start, request.stop, request.step), [request])
  }
}

test "every pair of small slices picks what they would in turn" {
  requests = all_requests(2, 2)
  for earlier in requests {
    for later in requests {
      expect agrees_up_to(12, combined([earlier, later]), [earlier, later])
    }
  }
}

test "a chain picks what its steps would in turn, however it's grouped" (seed: u64) {
  requests = random_chain(seed)
  for cut in 0..=requests.size {
    expect agrees_up_to(60, combined(requests[..cut]).then(combined(requests[cut..])), requests)
  }
}

test "ends and steps can be any Int" (requests: List<Request>) {
  expect agrees_up_to(8, combined(requests), requests)
}

test "a chain agrees with its steps at lengths too long to list" (
  seed: u64,
  last: Request,
  length: Length,
) {
  (earlier, later) = (combined(random_chain(seed)), combined([last]))
  outer = earlier.resolve(length)
  inner = later.resolve(outer.count)
  picked = earlier.then(later).resolve(length)
  expect picked.count == inner.count
  for index in [0, 1, inner.count - 1] {
    if inner.get(index) is some(position) { expect picked.get(index) == outer.get(position) }
  }
}

test "the largest ends and steps don't overflow" {
  (least, most) = (Int.min_value(), Int.max_value())
  expect Slice(least, most).resolve(most).count == most
  expect Slice(most, least, -1).resolve(most).get(most - 1) == 0
  expect Slice(step: least).resolve(most).list() == [most - 1]
  expect Slice(step: most - 1).resolve(most).list() == [0, most - 1]
  expect combined(List.filled(3, Request { start: most })).resolve(most).count == 0
  expect combined(List.filled(5, Request { step: most })).resolve(most).list() == [0]
}

test "two hundred halvings from alternate ends" {
  requests = List.filled(200, Request { step: -2 })
  expect agrees_up_to(100, combined(requests), requests)
}

fn joined_in_halves(requests: [Slice]) -> Slice {
  if requests is [only] { return only }
  half = requests.size / 2
  joined_in_halves(requests[..half]).then(joined_in_halves(requests[half..]))
}

test "four thousand trims from alternate ends, joined in halves" {
  requests = List.filled_by(4000, index => {
    count = 1_000_000 - index
    if index % 2 == 0 { Slice().first(count) } else { Slice().last(count) }
  })

  picked = joined_in_halves(requests).resolve(2_000_000)
  expect picked.first == 2000 and picked.step == 1 and picked.count == 996_001
}
