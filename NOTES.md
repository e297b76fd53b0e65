# Notes

## Rules that must always hold
1. However long my data is, a combined slice picks exactly the positions that its steps would pick
   in turn, in the same order.
2. I'm never given a position that's out of bounds.
3. I'm told that a slice is independent of length only when no sufficiently long input could change
   its selection.
4. If I have room for as many items as I'm told to hold back, one pass gives me the whole selection.
5. If each reply is true for the page that I say it's for, a fetch never gives me a wrong item, however
   late, often or out of order the replies come. If I supply the pages that I'm asked for, it comes to
   an end, and gives me exactly what the slice picks from the whole list, in order. Both hold whether
   or whenever I tell it the length, and whatever I guess.
6. I'm never asked again for a page that was accepted.
7. No reply, however wrong, crashes my program, and a refused one changes nothing.
8. A right guess spares me the search for the list's end, unless it's ignored or I replace it.
9. If my list only grows at the back and I never tell its length, no page that I read after I'm asked
   for it is refused, and a finished fetch gives the selection at some length from the list's first to
   its last. An older reply may be refused as a contradiction.

## Other rules
- An end of `Slice.between` that's out of range is the sequence's far end, as it would be in Python.
- "A few cases" is no limit. Every chain is combined whatever that costs, and the caller sets any limit.
- Independence is about positions counted from the front, so "the last three" depends on length. A
  slice that picks nothing from some length on is independent.
- A slice that settles only beyond the largest Int is independent, but its `settles_at()` is none, and so
  a fetch of it can take guesses.
- A number from `hold_back()` covers the lengths that an Int can hold, so `last(Int.max_value())` needs
  no room. But `:unbounded` counts longer ones too, so `drop_first(Int.max_value()).reversed()` is
  unbounded, though it picks nothing at any shorter one.
- The hold-back doesn't count the item that's being pushed, or those that are ready for `next()`.
- `Positions` with fewer than two items have a step of 1, and empty ones begin at 0, so equal
  selections compare equal.
- A fetched list has at most `Int.max_value()` items. A page that would make it longer is refused as a
  contradiction, and so is a negative length.
- A fetch that's done still accepts a length that agrees with its pages, and refuses one that doesn't.
- If a length leaves nothing to fetch while a page is awaited, the fetch is done only once that page is
  accepted, or once `wanted_page()` has returned none.
- While a fetch looks for the list's end, it holds every item that it gets, and none is ready. Once it
  knows the selection, it drops those that aren't picked.
- Any accepted page can rule a guess out, even one that was asked for before the guess. An earlier guess
  doesn't then come back.
