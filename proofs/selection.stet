// Terms and facts about what a slice picks at one length, which the other proofs share.

part of slices

// `picked` is the selection at this length.
spec fn resolves_to(slice: Slice, length: Int, picked: Positions) -> Bool {
  picked.count == slice.count_at(length)
    and (picked.count == 0 or picked.first == slice.position_at(length, 0))
    and (picked.count <= 1 or picked.step == slice.step.value())
}

spec fn last_at(slice: Slice, length: Int) -> Int {
  slice.position_at(length, slice.count_at(length) - 1)
}

proof fn in_bounds(slice: Slice, length: Int) {
  require length >= 0
  claim 0 <= slice.count_at(length) <= length
  claim every index in 0..slice.count_at(length) { 0 <= slice.position_at(length, index) < length }
}

proof fn same_positions(slice: Slice, length: Int, picked: Positions) {
  require resolves_to(slice, length, picked)
  claim every index in 0..picked.count { slice.position_at(length, index) == picked.at(index) }
}

proof fn between_ends(slice: Slice, length: Int, index: Int) {
  spec (first, last) = (slice.position_at(length, 0), last_at(slice, length))

  require 0 <= index < slice.count_at(length)

  claim min(first, last) <= slice.position_at(length, index) <= max(first, last)
}
