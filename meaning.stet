// The terms that a slice's claims are written in.

part of slices

// Where Python's `slice.indices(length)` starts and stops.
pub spec fn start_at(start: Int?, step: Int, length: Int) -> Int {
  index = start else return if step > 0 { 0 } else { length - 1 }
  clamped_index(index, step, length)
}

pub spec fn stop_at(stop: Int?, step: Int, length: Int) -> Int {
  index = stop else return if step > 0 { length } else { -1 }
  clamped_index(index, step, length)
}

pub spec fn clamped_index(index: Int, step: Int, length: Int) -> Int {
  from_front = if index < 0 { index + length } else { index }
  if step > 0 { max(0, min(from_front, length)) } else { max(-1, min(from_front, length - 1)) }
}

// At this length, the slice picks `start`, `start + step` and so on, until it reaches `stop`.
pub spec fn Slice.walks(self, length: Int, start: Int, stop: Int, step: Int) -> Bool {
  count = @count_at(length)
  not is_short_of(start + count * step, stop, step) and every index in 0..count {
    @position_at(length, index) == start + index * step
      and is_short_of(start + index * step, stop, step)
  }
}

pub spec fn is_short_of(position: Int, stop: Int, step: Int) -> Bool {
  if step > 0 { position < stop } else { position > stop }
}

// `picked` is what this picks from `items`.
pub spec fn Slice.selects<T: Exact>(self, picked: [T], items: [T]) -> Bool {
  picked.size == @count_at(items.size) and every index in 0..picked.size {
    identical(picked.get(index), items.get(@position_at(items.size, index)))
  }
}

// At every length, this picks what `later` picks from the items that `earlier` picked.
pub spec fn Slice.is_chain(self, earlier: Slice, later: Slice) -> Bool {
  every n: Whole {
    if n.value >= 0 {
      kept = earlier.count_at(n.value)
      @count_at(n.value) == later.count_at(kept) and every index in 0..@count_at(n.value) {
        @position_at(n.value, index) == earlier.position_at(n.value, later.position_at(kept, index))
      }
    }
  }
}

pub spec fn Slice.is_settled_from(self, from: Int) -> Bool {
  from >= 0 and every n: Whole { n.value < from or @picks_alike(n.value, from) }
}

// The slice picks the same positions at both lengths.
pub spec fn Slice.picks_alike(self, length: Int, other_length: Int) -> Bool {
  @count_at(length) == @count_at(other_length) and every index in 0..@count_at(length) {
    @position_at(length, index) == @position_at(other_length, index)
  }
}

// Over these lengths, whether an item is picked doesn't depend on how many come after it.
pub spec fn Slice.is_foreseeable(self, from: Int, until: Int) -> Bool {
  opaque

  every longer in from..=until {
    every length in from..=longer { @is_cut_short(length, longer) }
  }
}

// The selection at `length` is the one at `longer`, less a tail that would be out of bounds.
pub spec fn Slice.is_cut_short(self, length: Int, longer: Int) -> Bool {
  @count_at(length) <= @count_at(longer)
    and (@count_at(length) == 0 or @position_at(length, 0) == @position_at(longer, 0))
    and every index in @count_at(length)..@count_at(longer) {
      @position_at(longer, index) >= length
    }
}
