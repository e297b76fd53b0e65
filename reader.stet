// Applies a slice to items that arrive one at a time.

part of slices

// Give it each item with `push`, take what's ready with `next`, and get the rest from `finish`.
// Apart from the items that are ready, it never has more than the slice's `hold_back()`.
pub unique type Reader<T: Owned> {
  slice: Slice,
  // The current stage is the last one.
  stages: List<Stage>,
  settles_at: Length?,
  pushed: Length = 0,
  released: Length = 0,
  // The items that may yet be picked, in the order that they came.
  held: Deque<Held<T>> = Deque(),
  ready: Deque<T> = Deque(),
}

type Held<T: Owned> { position: Length, item: T }

pub fn Reader.new(slice: Slice) -> Reader<T> {
  Reader { slice, stages: slice.stages(), settles_at: slice.settles_at() }
}

// Takes the input's next item.
pub fn Reader.push(edit self, take item: T) {
  position = @pushed
  @pushed += 1
  if @stage().wants(position) { @held.push_back(Held { position, item }) }
  if @pushed > @stage().until { @begin_next_stage() }

  // An item that has waited this long is decided. In a steady stage, all the wanted ones are
  // picked.
  while @held.first() is some(oldest) and @pushed - oldest.position > @stage().lag {
    decided = @held.remove(0)
    if @stage().is_steady { @release(decided.item) }
  }
}

// Returns the selection's next item, or none if that has to wait for more input or for its end.
pub fn Reader.next(edit self) -> T? { @ready.pop_front() }

// Ends the input, and returns the part of the selection that `next` hasn't.
pub fn Reader.finish(take self) -> List<T> {
  @release_all_picked()
  @ready.into_list()
}

// Whether more input would make no difference, so that the caller can stop reading.
pub fn Reader.has_enough(self) -> Bool { @settles_at is some(length) and @pushed >= length }

// How many items it's holding back.
pub fn Reader.held_count(self) -> Size { @held.size }

fn Reader.stage(self) -> read Stage { @stages[@stages.size - 1] }

fn Reader.begin_next_stage(edit self) {
  earlier_spacing = @stage().wanted?.spacing
  @stages.pop()
  stage = @stage()

  // Each stage wants a part of what the one before did. Unless the spacing widens, only the ends
  // differ, so many stages don't mean many passes over all that's held.
  if stage.wanted?.spacing != earlier_spacing { @held.retain(held => stage.wants(held.position)) }
  while @held.first() is some(oldest) and not stage.wants(oldest.position) { _ = @held.pop_front() }
  while @held.last() is some(newest) and not stage.wants(newest.position) { _ = @held.pop_back() }
  if stage.is_steady { @release_all_picked() }
}

// Releases what would be picked if the input ended here, and drops the items in between.
fn Reader.release_all_picked(edit self) {
  picked = @slice.resolve(@pushed)
  while picked.get(@released) is some(position) {
    nearest = if @slice.step.negative { @held.pop_back() } else { @held.pop_front() }
    held = (take nearest) else panic("an item that may be picked is never dropped")
    if held.position == position { @release(held.item) }
  }
}

fn Reader.release(edit self, take item: T) {
  @ready.push_back(item)
  @released += 1
}
