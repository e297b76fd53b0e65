import slices { Slice }
import ./model { Request, all_requests, combined, random_chain, settling_length, striding_chain }

fn check_settling(requests: [Request]) {
  (slice, from) = (combined(requests), settling_length(requests))
  expect slice.is_independent_of_length() == (from is not none)
  expect slice.settles_at() == from
}

test "every small slice settles just when the model does" {
  for request in all_requests(6, 4) { check_settling([request]) }
}

test "a chain settles just when the model does" (seed: u64) {
  check_settling(random_chain(seed))
  check_settling(striding_chain(seed))
}

test "a position that stays near the front can still depend on a remainder" {
  slice = Slice().step_by(-1000).last(1)
  expect slice.resolve(5000).list() == [999] and slice.resolve(5001).list() == [0]
  expect not slice.is_independent_of_length()
}

test "remainders that cancel leave no dependence" {
  expect Slice().step_by(3).reversed().last(2).settles_at() == 4
}

test "a slice that ends up empty has settled" {
  expect Slice(-3, 5).settles_at() == 8
  expect Slice(5, 3).settles_at() == 0
}

test "lengths beyond an Int count too" {
  most = Int.max_value()
  expect not Slice().step_by(most).step_by(most).is_independent_of_length()

  far = Slice().drop_first(most).first(most)
  expect far.is_independent_of_length() and far.settles_at() is none
  expect Slice().first(most).step_by(most).settles_at() == 1
}
