// The items that a fetch has. They come in any order, and go out in the selection's.

import ./positions { Length, Positions, longest_input }

pub type Stock<T: Owned> {
  // Until the selection is known, every item is held.
  pub readonly picked: Positions? = none,
  pub readonly released: Length = 0,
  pub readonly held: Map<Int, T> = Map(),
  pub readonly ready: Deque<T> = Deque(),
  // Every item that was added, by its position.
  pub readonly input: ProofOnly<SpecMap<Int, T>> = proof_only(SpecMap<Int, T>()),
}
  claim @ready.size <= @released
  claim every position: Int {
    not @held.has(position) or identical(@held.get(position), @input.get(position))
  }
  claim every position: Int {
    @held.has(position) == (@input.has(position) and @awaits(position))
  }
  claim if @picked is some(picked) {
    @released <= picked.count
      and (every index in 0..@released { @input.has(picked.at(index)) })
      and every index in @taken()..@released {
        identical(@ready.items().get(index - @taken()), @input.get(picked.at(index)))
      }
  } else {
    @released == 0
  }

// How many of the released items have been taken.
pub spec fn Stock.taken(self) -> Int { @released - @ready.size }

// The item at this position may have yet to be released.
pub spec fn Stock.awaits(self, position: Int) -> Bool {
  picked = @picked else return true
  any index in @released..picked.count { picked.at(index) == position }
}

// The selection's next item, if there is one, hasn't come.
pub spec fn Stock.is_caught_up(self) -> Bool {
  picked = @picked else return true
  @released >= picked.count or not @input.has(picked.at(@released))
}

pub fn Stock.new() -> Stock<T> { Stock {} }

// Takes the items from position `first` on, and holds those that may be picked.
pub fn Stock.add(edit self, first: Length, take items: List<T>) {
  proved require first + items.size <= longest_input
  proved require every position in first..first + items.size { not @input.has(position) }
  claim has_added(self, old self, first, old items)

  for offset, item in take items {
    invariant has_added(self, old self, first, (old items)[..offset])

    @add_item(first + offset, item)
  }
}

pub spec fn has_added<T: Owned>(stock: Stock<T>, before: Stock<T>, first: Int, items: [T]) -> Bool {
  stock.picked == before.picked
    and stock.released == before.released
    and stock.taken() == before.taken()
    and every position: Int {
      identical(
        stock.input.get(position),
        items.get(position - first) else before.input.get(position),
      )
    }
}

fn Stock.add_item(edit self, position: Length, take item: T) {
  proved require not @input.has(position)
  claim identical(self, Stock { ..old self, held: @held, input: @input })
  claim identical(@input, (old @input).with_entry(position, old item))

  @input = proof_only(@input.with_entry(position, item))
  if @picked?.has(position) else true { @held[position] = item }
}

// Releases as much of `picked` as has come. A later call may only cut off items that haven't.
pub fn Stock.select(edit self, picked: Positions) {
  proved require if @picked is some(earlier) {
    earlier.begins_with(picked)
      and every index in picked.count..earlier.count { not @input.has(earlier.at(index)) }
  }

  claim @picked == picked and @is_caught_up() and @held.size <= old @held.size
  claim identical(@input, old @input) and @taken() == (old self).taken()

  if @picked is none { @held.retain((position, _) => picked.has(position)) }
  @picked = picked
  while @release_next() {
    decreases picked.count - @released
    invariant @picked == picked and identical(@input, old @input) and @taken() == (old self).taken()
    invariant @held.size <= old @held.size
  }
}

// Returns false if the selection's next item isn't here.
fn Stock.release_next(edit self) -> Bool {
  claim @picked == old @picked and identical(@input, old @input) and @taken() == (old self).taken()
  claim if result { @released == old @released + 1 } else { @is_caught_up() }

  position = @picked?.get(@released) else return false
  item = @held.swap_remove(position) else return false
  @ready.push_back(item)
  @released += 1
  true
}

pub fn Stock.take_ready(edit self) -> T? {
  claim (result is not none) == (old @ready.size > 0)
  claim if result is not none {
    @picked is some(picked) and identical(result, @input.get(picked.at((old self).taken())))
  }

  claim @taken() == min((old self).taken() + 1, @released)
  claim identical(self, Stock { ..old self, ready: @ready })

  @ready.pop_front()
}
