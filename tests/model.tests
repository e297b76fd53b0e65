// Slicing as it's done when the length is known: on real lists, one request at a time.

import random
import slices { Slice, Step }

pub data Request { start: Int? = none, stop: Int? = none, step: Step = 1 }

pub fn Request.apply(self, items: [Int]) -> List<Int> {
  (lowest, highest) = if @step > 0 { (0, items.size) } else { (-1, items.size - 1) }
  (origin, goal) = if @step > 0 { (lowest, highest) } else { (highest, lowest) }
  start = @start.map(index => from_front(index, items.size).clamp(lowest, highest)) else origin
  stop = @stop.map(index => from_front(index, items.size).clamp(lowest, highest)) else goal

  var picked = List<Int>(), position = i128(start)
  while if @step > 0 { position < stop } else { position > stop } {
    picked.push(items[Int(position)])
    position += @step
  }

  picked
}

fn from_front(index: Int, length: Int) -> Int {
  if index < 0 { index + length } else { index }
}

// The numbers in `from..end`, as a list.
pub fn numbers(from: Int, end: Int) -> List<Int> {
  List.filled_by(end - from, offset => from + offset)
}

// The positions that the requests pick in turn.
pub fn picked_in_turn(requests: [Request], length: Size) -> List<Int> {
  var items = numbers(0, length)
  for request in requests { items = request.apply(items) }
  items
}

// The package's value for the same requests.
pub fn combined(requests: [Request]) -> Slice {
  var slice = Slice()
  for request in requests {
    slice = slice.then(Slice(request.start, request.stop, request.step))
  }

  slice
}

// Every request whose ends are at most `reach` from 0, and whose step is at most `longest_step`.
pub fn all_requests(reach: Int, longest_step: Int) -> List<Request> {
  var ends: List<Int?> = [none], requests = List<Request>()
  for index in -reach..=reach { ends.push(index) }
  for start in ends {
    for stop in ends {
      for step in 1..=longest_step {
        requests.push(Request { start, stop, step })
        requests.push(Request { start, stop, step: -step })
      }
    }
  }

  requests
}

// A chain of up to five requests. Most random chains never pick anything, and would test little, so
// each request is drawn again until the chain picks something at some length.
pub fn random_chain(seed: u64) -> List<Request> {
  var rng = random.new(seed), requests = List<Request>()
  size = 1 + rng.below(5)
  while requests.size < size {
    step = [1, 1, 1, -1, -1, 2, -2, 3, -3][rng.below(9)]
    requests.push(Request { start: random_end(edit rng), stop: random_end(edit rng), step })
    if every length in 1..40 { picked_in_turn(requests, length).is_empty() } { requests.pop() }
  }

  requests
}

fn random_end(edit rng: random.Rng) -> Int? {
  if rng.below(2) == 0 { none } else { rng.below(19) - 9 }
}

// A chain of up to seven requests that stride by up to 7 from either end, so that its start depends
// on several remainders at once. Most end by keeping a few items, so that a reader has to choose.
pub fn striding_chain(seed: u64) -> List<Request> {
  var rng = random.new(seed), requests = List<Request>()
  if rng.below(2) == 0 { requests.push(random_window(edit rng)) }

  var period = 1
  for _ in 0..2 + rng.below(4) {
    gap = 1 + rng.below(min(7, longest_period / period))
    period *= gap
    (start, step) = (rng.below(3), if rng.below(4) == 0 { gap } else { -gap })
    requests.push(Request { start: if step > 0 { start } else { -1 - start }, step })
  }

  match rng.below(4) {
    0 => requests.push(Request { start: -1 - rng.below(3) })
    1 => requests.push(Request { stop: 1 + rng.below(3) })
    2 => requests.push(Request { stop: -1 - rng.below(3) })
    else => {}
  }

  requests
}

// The model's work grows with the square of the steps' product.
const longest_period = 60

fn random_window(edit rng: random.Rng) -> Request {
  Request {
    start: if rng.below(2) == 0 { none } else { -1 - rng.below(100) },
    stop: 1 + rng.below(100),
  }
}

// Returns a length that's past the reach of all the requests' ends, and the product of their steps.
// From that length on, the selection changes in the same way in each such period.
pub fn horizon(requests: [Request]) -> (Int, Int) {
  var calm = 0, period = 1
  for request in requests {
    calm += period * ((request.start else 0).abs() + (request.stop else 0).abs() + 2)
    period *= request.step.abs()
  }

  (calm, period)
}

// The least length from which the selection stays the same, or none if it never does.
pub fn settling_length(requests: [Request]) -> Int? {
  (calm, period) = horizon(requests)
  final = picked_in_turn(requests, calm + period)
  var from = calm + period
  while from > 0 and picked_in_turn(requests, from - 1) == final { from -= 1 }
  if from <= calm { from } else { none }
}

// For each number of items read, up to `longest`, the fewest that any reader could be holding:
// those that some longer input would pick, less those that every such input's selection begins
// with.
pub fn least_held(requests: [Request], longest: Size) -> List<Int> {
  (calm, period) = horizon(requests)
  end = longest + calm + 2 * period
  var certain = picked_in_turn(requests, end), is_wanted = List.filled(end, false)
  var held = List.filled(longest + 1, 0)
  for length in reverse 0..=end {
    picked = picked_in_turn(requests, length)
    for position in picked { is_wanted[position] = true }
    while not picked.starts_with(certain) { certain.pop() }
    if length <= longest {
      held[length] = is_wanted[..length].count(is_so => is_so) - certain.size
    }
  }

  held
}
