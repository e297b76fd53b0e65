// The law about a whole pass of a reader.

part of proved

// One pass gives the whole selection, in the room that `hold_back` asks for, whether or not the
// caller stops as soon as the reader has enough. Returns the output, and the most items that were
// held.
pub fn read_in_one_pass(slice: Slice, items: [Int], stops_early: Bool) -> (List<Int>, Size) {
  claim never panics except ["deep recursion"]
  claim terminates
  claim slice.selects(result.0, items)
  claim if slice.hold_back() is :at_most(room) { result.1 <= room }

  var reader = Reader<Int>.new(slice), output = List<Int>(), most_held = 0
  for pushed, item in items {
    invariant reader.applied_slice() == slice and reader.input() == items[..pushed]
    invariant reader.handed_on() == output
    invariant if slice.hold_back() is :at_most(room) { most_held <= room }

    if stops_early and reader.has_enough() { break }
    reader.push(item)
    while reader.next() is some(ready) {
      decreases pushed + 1 - output.size
      invariant reader.applied_slice() == slice and reader.input() == items[..=pushed]
      invariant reader.handed_on() == output

      output.push(ready)
    }

    most_held = max(most_held, reader.held_count())
  }

  spec seen = reader.input().size
  prove slice.picks_alike(as_whole(items.size), seen)
  prove every index in 0..slice.count_at(seen) {
    0 <= slice.position_at(as_whole(seen), index) < seen
  }

  (output + reader.finish(), most_held)
}
