# Notes

## Open questions
- SPEC.md doesn't say what an end that's out of range means, or where a backward slice starts. Both
  follow Python.
- "How much a one-pass reader must hold back" is taken as a number of items, for a reader that hands
  the selection on in its order and learns the length only when the input ends.
- Does that have to be the least possible number? It's taken as one that's always enough. The only
  ways that I found to get the least for every chain visit each remainder, and a step of a billion
  has a billion of them. README.md says when the two differ, which can be by any factor: a reader of
  `[10000000::-10000000]` asks for ten million items and holds them, where 2 would do.
- SPEC.md says "a few cases", but a chain of requests like `[-a:b]` can double them with each request.
  Should such a chain be refused, or kept as its steps? Today it's combined whatever that costs, and
  the caller sets any limit.
- Should `hold_back()` go by every length, as independence does? Today `:unbounded` does, but a number
  goes only by the lengths that an Int can hold.

## Rules that must always hold
1. However long my data is, a combined slice picks exactly the positions that its steps would pick
   in turn, in the same order.
2. I'm never given a position that's out of bounds.
3. I'm told that a slice is independent of length only when no sufficiently long input could change
   its selection.
4. If I have room for as many items as I'm told to hold back, one pass gives me the whole selection.

## Other rules
- Independence is about positions counted from the front, so "the last three" depends on length. A
  slice that picks nothing from some length on is independent.
- A slice that settles only beyond the largest Int is independent, but `settles_at()` is none.
- A number from `hold_back()` covers the lengths that an Int can hold, so `last(Int.max_value())` needs
  no room. It doesn't count the item that's being pushed, or those that are ready for `next()`.
- `:unbounded` also counts lengths that are too long for an Int, so
  `drop_first(Int.max_value()).reversed()` is unbounded, though it picks nothing at any shorter one.
- `Positions` with fewer than two items have a step of 1, and empty ones begin at 0, so equal
  selections compare equal.
