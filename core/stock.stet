// The items that a fetch has. They come in any order, and go out in the selection's.

import ./positions { Length, Positions }

pub type Stock<T: Owned> {
  // Until the selection is known, every item is held.
  pub readonly picked: Positions? = none,
  pub readonly released: Length = 0,
  pub readonly held: Map<Int, T> = Map(),
  pub readonly ready: Deque<T> = Deque(),
}

pub fn Stock.new() -> Stock<T> { Stock {} }

// Takes the items from position `first` on, and holds those that may be picked.
pub fn Stock.add(edit self, first: Length, take items: List<T>) {
  for offset, item in take items {
    position = first + offset
    if @picked?.has(position) else true { @held[position] = item }
  }
}

// Releases as much of `picked` as has come. A later call may only cut off items that haven't.
pub fn Stock.select(edit self, picked: Positions) {
  if @picked is none { @held.retain((position, _) => picked.has(position)) }
  @picked = picked
  while picked.get(@released) is some(position) {
    item = @held.swap_remove(position) else break
    @ready.push_back(item)
    @released += 1
  }
}

pub fn Stock.take_ready(edit self) -> T? { @ready.pop_front() }
