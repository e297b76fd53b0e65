// Why combined cases pick the right positions, and stay in bounds.

part of slices

spec fn picks_in_turn(run: Run, step: Integer, earlier: Slice, later: Slice, length: Int) -> Bool {
  every index in 0..run.count.at(length) {
    position = run.first.at(length) + index * step.value()
    0 <= position < length
      and position
        == earlier.position_at(length, later.position_at(earlier.count_at(length), index))
  }
}

proof fn nested_positions(run: Run, step: Integer, earlier: Slice, later: Slice, length: Int) {
  require length >= 0, step.value() == earlier.step.value() * later.step.value()
  require compose.is_chain_at(run, earlier.by_length, earlier.step, later.by_length, length)
  claim picks_in_turn(run, step, earlier, later, length)

  kept = earlier.count_at(length)
  prove every index in 0..run.count.at(length) { 0 <= later.position_at(kept, index) < kept }
  prove every index in 0..run.count.at(length) {
    run.first.at(length) + index * step.value()
      == earlier.position_at(length, later.position_at(kept, index))
  }
}
