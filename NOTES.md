# Notes

## Open questions
- Does rule 12 cover a late reply to an earlier request for the same page? It's taken not to. If page 0
  was read when a log had 5 items, and comes after page 1 has shown that there are 12, accepting it would
  lose items. It's refused as a contradiction, and page 0 is accepted once it's read again.

## Rules that must always hold
1. However long my data is, a combined slice picks exactly the positions that its steps would pick
   in turn, in the same order.
2. I'm never given a position that's out of bounds.
3. I'm told that a slice is independent of length only when no sufficiently long input could change
   its selection.
4. If I have room for as many items as I'm told to hold back, one pass gives me the whole selection.
5. If I supply the pages that I'm asked for, the fetch comes to an end, and gives me exactly what the
   slice picks from the whole list, in order, whether or whenever I tell it the length, and whatever
   I guess.
6. I'm never asked again for a page that was accepted.
7. No reply, however wrong, crashes my program, and a refused one changes nothing.
8. A right guess spares me the search for the list's end, unless it's ignored or I replace it.
9. If I give no guess, or only ones that are ignored, I'm asked for the same pages as before a fetch
   took guesses.
10. If each reply is true for the page that I say it's for, I never get a wrong item, however late,
    often or out of order the replies come.
11. If I supply one reply for each request, I'm asked for the same pages as before a reply carried its
    page's number.
12. If my list only grows at the back and I never tell its length, no page that I'm asked for is
    refused, and a finished fetch gives the selection at some length from its first to its last.

## Other rules
- An end that's out of range, and the start of a backward slice, mean what they do in Python.
- "A few cases" is no limit. Every chain is combined whatever that costs, and the caller sets any limit.
- Independence is about positions counted from the front, so "the last three" depends on length. A
  slice that picks nothing from some length on is independent.
- A slice that settles only beyond the largest Int is independent, but `settles_at()` is none.
- Hold-back is a count of items, for a reader that hands the selection on in its order and learns the
  length only when the input ends. It's always enough, and needn't be the least.
- A number from `hold_back()` covers the lengths that an Int can hold, so `last(Int.max_value())` needs
  no room. It doesn't count the item that's being pushed, or those that are ready for `next()`.
- `:unbounded` also counts lengths that are too long for an Int, so
  `drop_first(Int.max_value()).reversed()` is unbounded, though it picks nothing at any shorter one.
- `Positions` with fewer than two items have a step of 1, and empty ones begin at 0, so equal
  selections compare equal.
- A fetched list has at most `Int.max_value()` items. A page that would make it longer is refused as a
  contradiction, and so is a negative length.
- A fetch that's done still accepts a length that agrees with its pages, and refuses one that doesn't.
- A fetch still waits for the page that it named if a length then leaves nothing to fetch. It's done
  once that page is accepted, or once `wanted_page()` has returned none.
- A reply that's refused as the wrong page isn't kept, so that page may be asked for later.
- While a fetch looks for the list's end, it holds every item that it gets, and none is ready. Once it
  knows the selection, it drops those that aren't picked.
- A guess is forgotten as soon as any accepted page rules it out, even one that was asked for before
  the guess. The guess that it replaced doesn't come back.
- A guess that's a multiple of the page size also needs the page after its last, and is right if that's
  empty. Neither page is asked for if it was already accepted.
- A slice that settles ignores even a right guess. So "the first million, reversed" searches a list of 35
  as it would with none.
- A slice that settles only beyond the largest Int takes guesses, like any whose `settles_at()` is none.
