import slices { HoldBack, Slice }
import ./model {
  Request, all_requests, combined, horizon, least_held, random_chain, striding_chain,
}

fn least_hold_back(requests: [Request]) -> HoldBack {
  (calm, period) = horizon(requests)
  held = least_held(requests, 3 * (calm + period))
  most = held.max() else panic("length 0 is always there")
  if held[..2 * (calm + period)].has(most) { :at_most(most) } else { :unbounded }
}

test "familiar selections" {
  expect Slice().drop_last(3).hold_back() == :at_most(3)
  expect Slice().last(3).hold_back() == :at_most(3)
  expect Slice().first(5).hold_back() == :at_most(0)
  expect Slice().first(5).reversed().hold_back() == :at_most(4)
  expect Slice().step_by(-2).hold_back() == :unbounded
  expect Slice().reversed().drop_first(3).reversed().hold_back() == :at_most(3)
}

test "it counts items, and not how far back they lie" {
  expect Slice().step_by(1000).last(3).hold_back() == :at_most(3)
  expect Slice().step_by(-2).last(1).hold_back() == :at_most(2)
}

test "a forward selection piles up if its start depends on a remainder" {
  expect Slice().step_by(-2).reversed().hold_back() == :unbounded
}

test "large numbers take no longer" {
  expect Slice().first(1 << 60).step_by(1 << 10).drop_last(1 << 40).hold_back() == :at_most(1 << 40)
  expect Slice(Int.min_value()).hold_back() == :at_most(0)
}

test "it's exact at every size that an Int can hold" {
  count = (1 << each(0..63)) + each(0, 1)
  expect Slice().last(count).hold_back() == :at_most(count)
  expect Slice().first(count).reversed().hold_back() == :at_most(count - 1)
  expect Slice().step_by(count).last(1).hold_back() == :at_most(1)

  // It needs no room for items that even the longest input would drop.
  expect Slice().drop_last(count).hold_back() == :at_most(min(count, Int.max_value() - count))

  // This ends on one of the first `count` items. If that's the very first, it can go at once.
  expect Slice().step_by(-count).last(1).hold_back() == :at_most(if count == 1 { 0 } else { count })
}

test "the longest input sets the limit" {
  most = Int.max_value()
  expect Slice().last(most - 1).hold_back() == :at_most(most - 1)

  // No input has more items than this, so each can be handed on as it comes.
  expect Slice().last(most).hold_back() == :at_most(0)
}

test "a selection that piles up only beyond the largest Int is still unbounded" {
  expect Slice().drop_first(Int.max_value()).reversed().hold_back() == :unbounded
}

// Backward steps of 2 or more can leave uneven gaps: after four items, `[4::-3]` may still pick
// positions 0, 1 and 3.
test "for one slice it's the least possible, or less than a backward step over" {
  for request in all_requests(7, 4) {
    said = combined([request]).hold_back()
    match least_hold_back([request]) {
      :at_most(least) if request.step < -1 =>
        expect said is :at_most(count) and least <= count < least - request.step
      least => expect said == least
    }
  }
}

test "with a large backward step it can be far more than the least" {
  two_items = Slice(1000, step: -1000)
  expect two_items.settles_at() == 1001 and two_items.hold_back() == :at_most(1000)

  chain = Slice(step: -2).then(Slice(step: -1000)).then(Slice(stop: 1000))
  expect not chain.is_independent_of_length() and chain.hold_back() == :at_most(1_998_002)
}

fn check_enough(requests: [Request]) {
  said = combined(requests).hold_back()
  match least_hold_back(requests) {
    :at_most(least) => expect said is :at_most(count) and count >= least
    :unbounded => expect said == :unbounded
  }
}

test "for a chain it's enough, and unbounded only if it has to be" (seed: u64) {
  check_enough(random_chain(seed))
  check_enough(striding_chain(seed))
}

test "for more than nine chains in ten it's the least possible" {
  chains = List.filled_by(1000, seed => random_chain(u64(seed)))
  expect chains.count(requests => combined(requests).hold_back() == least_hold_back(requests)) > 900
}
