// The items that a one-pass reader has: those that it's holding back, and those that are ready.

import ./positions { Length, Positions }
import ./spread { Spread, covers, has, includes, only_ends_differ }

pub type Queues<T: Owned> {
  pub readonly pushed: Length = 0,
  pub readonly released: Length = 0,
  // The items that may yet be picked, in the order that they came.
  pub readonly held: Deque<Entry<T>> = Deque(),
  pub readonly ready: Deque<T> = Deque(),
  // Every item that was pushed, and every one that was released. In a plain list of T, a proof
  // couldn't tell that a Text is short enough for code to hold.
  pub readonly input: ProofOnly<List<Entry<T>>> = proof_only([]),
  pub readonly output: ProofOnly<List<Entry<T>>> = proof_only([]),
}
  claim @input.size == @pushed and @output.size == @released
  claim @released + @held.size <= @pushed
  claim @ready.size <= @released and every index, item in @ready.items() {
    identical(item, @output[@released - @ready.size + index].item)
  }
  claim every held in @held.items() {
    held.position < @pushed and identical(held, @input[held.position])
  }
  claim every j in 0..@held.size {
    every i in 0..j { @held.items()[i].position < @held.items()[j].position }
  }

pub data Entry<T: Owned> { position: Length, item: T }

pub spec fn items_of<T: Owned>(entries: [Entry<T>]) -> [T] { entries.map(entry => entry.item) }

pub spec fn Queues.holds(self, position: Int) -> Bool {
  any held in @held.items() { held.position == position }
}

// How many of the released items have been taken.
pub spec fn Queues.taken(self) -> Int { @released - @ready.size }

// The same items have gone in and come out.
pub spec fn Queues.has_history_of(self, other: Queues<T>) -> Bool {
  identical(@input, other.input) and identical(@output, other.output) and @taken() == other.taken()
}

// It has had no more input than `earlier`, and nothing more has been taken, but more may be ready.
pub spec fn Queues.continues(self, earlier: Queues<T>) -> Bool {
  identical(@input, earlier.input)
    and @taken() == earlier.taken()
    and earlier.released <= @released
    and identical(@output[..earlier.released], earlier.output)
}

pub fn Queues.new() -> Queues<T> {
  claim result.pushed == 0 and result.released == 0 and result.held.size == 0

  Queues {}
}

// Takes the input's next item, and holds it if it's wanted.
pub fn Queues.push(edit self, take item: T, is_wanted: Bool) {
  claim identical(@input, old @input + [Entry { position: old @pushed, item: old item }])
  claim identical(@output, old @output) and @taken() == (old self).taken()
  claim every position: Int {
    @holds(position) == ((old self).holds(position) or (is_wanted and position == old @pushed))
  }

  entry = Entry { position: @pushed, item }
  @pushed = @pushed.checked_add(1) else too_many_items()
  @input = proof_only(@input + [entry])
  if is_wanted { @held.push_back(entry) }
}

pub fn too_many_items() -> never { panic("the input has more items than an Int can count") }

pub fn Queues.take_ready(edit self) -> T? {
  claim (result is not none) == (old @ready.size > 0)
  claim if result is some(item) { identical(item, @output[(old self).taken()].item) }
  claim @taken() == min((old self).taken() + 1, @released)
  claim identical(self, Queues { ..old self, ready: @ready })

  @ready.pop_front()
}

pub fn Queues.into_ready(take self) -> List<T> {
  claim identical(result, items_of((old @output)[(old self).taken()..]))

  @ready.into_list()
}

pub fn Queues.oldest(self) -> Length? {
  claim if result is some(oldest) { @holds(oldest) }
  claim every position: Int {
    not @holds(position) or (result is some(oldest) and oldest <= position)
  }

  @held.first()?.position
}

// Stops holding the oldest item, and either releases it or drops it.
pub fn Queues.decide_oldest(edit self, is_picked: Bool) {
  spec oldest = (old @held).items()[0].position

  proved require @held.size > 0
  claim identical(@input, old @input) and @taken() == (old self).taken()
  claim identical(@output, if is_picked { old @output + [@input[oldest]] } else { old @output })
  claim every position: Int {
    @holds(position) == ((old self).holds(position) and position != oldest)
  }

  claim @held.size < old @held.size

  decided = @held.remove(0)
  if is_picked { @release(decided) }
}

// Drops the items that `wanted` doesn't have. `earlier` has all that are held.
pub fn Queues.keep_only(edit self, wanted: Spread?, earlier: Spread?) {
  proved require includes(earlier, wanted)
  proved require every position: Int { not @holds(position) or covers(earlier, position) }
  claim @has_history_of(old self)
  claim every position: Int {
    @holds(position) == ((old self).holds(position) and covers(wanted, position))
  }

  // Unless the spacing widens, only the ends differ, so many stages don't mean many passes over all
  // that's held.
  if wanted?.spacing != earlier?.spacing { @held.retain(held => has(wanted, held.position)) }
  spec thinned = self
  prove every position: Int {
    (@holds(position) and covers(wanted, position))
      == ((old self).holds(position) and covers(wanted, position))
  }

  prove every position: Int { not @holds(position) or (old self).holds(position) }
  prove every position: Int { not @holds(position) or is_on_grid(wanted, position) } by {
    if wanted is some(inner)
        and earlier is some(outer)
        and inner.spacing == outer.spacing
        and inner.lowest <= position <= inner.highest {
      only_ends_differ(outer, inner, position)
    }
  }

  while @held.first() is some(oldest) and not has(wanted, oldest.position) {
    invariant is_trimmed(self, thinned, wanted)

    _ = @held.pop_front()
  }

  while @held.last() is some(newest) and not has(wanted, newest.position) {
    invariant is_trimmed(self, thinned, wanted)
    invariant @held.size == 0 or covers(wanted, @held.items()[0].position)

    _ = @held.pop_back()
  }

  prove every held in @held.items() { covers(wanted, held.position) }
}

spec fn is_on_grid(wanted: Spread?, position: Int) -> Bool {
  known = wanted else return true
  covers(wanted, position) or not (known.lowest <= position <= known.highest)
}

spec fn is_trimmed<T: Owned>(queues: Queues<T>, before: Queues<T>, wanted: Spread?) -> Bool {
  queues.has_history_of(before) and every position: Int {
    if queues.holds(position) {
      before.holds(position)
    } else {
      not (before.holds(position) and covers(wanted, position))
    }
  }
}

// Releases the rest of `picked`, and drops the items in between.
pub fn Queues.release_all(edit self, picked: Positions, is_backward: Bool) {
  proved require picked.count <= 1 or is_backward == (picked.step < 0)
  proved require @released <= picked.count
  proved require every index in @released..picked.count { @holds(picked.at(index)) }
  claim @released == picked.count and has_released(self, old self, picked)
  claim every position: Int {
    @holds(position)
      == ((old self).holds(position)
        and is_ahead(position, picked, old @released, picked.count, is_backward))
  }

  while picked.get(@released) is some(position) {
    decreases @held.size

    // It has released the start of `picked`, and still holds all that the rest needs.
    invariant @released <= picked.count and has_released(self, old self, picked)
    invariant every other: Int {
      not @holds(other)
        or ((old self).holds(other)
          and is_ahead(other, picked, old @released, @released, is_backward))
    }

    invariant every other: Int {
      if (old self).holds(other)
          and is_needed(other, picked, old @released, @released, is_backward) {
        @holds(other)
      }
    }

    prove @holds(position)
    nearest = if is_backward { @held.pop_back() } else { @held.pop_front() }
    held = (take nearest) else panic("an item that may be picked is never dropped")
    if held.position == position { @release(held) }
  }
}

// Since `before`, it has only released the next items of `picked`.
pub spec fn has_released<T: Owned>(
  queues: Queues<T>,
  before: Queues<T>,
  picked: Positions,
) -> Bool {
  queues.continues(before) and every index in before.released..queues.released {
    identical(queues.output.get(index), queues.input.get(picked.at(index)))
  }
}

// The position comes after the items `from..end` of `picked`.
pub spec fn is_ahead(
  position: Int,
  picked: Positions,
  from: Int,
  end: Int,
  is_backward: Bool,
) -> Bool {
  from == end or comes_after(position, picked.at(end - 1), is_backward)
}

spec fn is_needed(
  position: Int,
  picked: Positions,
  from: Int,
  end: Int,
  is_backward: Bool,
) -> Bool {
  if end == picked.count {
    is_ahead(position, picked, from, end, is_backward)
  } else {
    not comes_after(picked.at(end), position, is_backward)
  }
}

pub spec fn comes_after(position: Int, other: Int, is_backward: Bool) -> Bool {
  if is_backward { position < other } else { position > other }
}

fn Queues.release(edit self, take entry: Entry<T>) {
  proved require @released + @held.size < @pushed
  claim identical(@output, old @output + [old entry]) and @taken() == (old self).taken()
  claim identical(@held, old @held) and identical(@input, old @input)

  @output = proof_only(@output + [entry])
  @ready.push_back(take entry.item)
  @released += 1
}
