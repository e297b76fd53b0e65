# Reviews

## 2027-01-08, at 85b212c
No bug found.

### What was tried
All of it ran in programs that import the package.
- 60,000 random chains, with ends and steps up to the largest Int, against Python's slicing: their
  positions, text, independence, `settles_at()`, and whether the hold-back is unbounded. Another
  10,000 were chained with themselves.
- On the first lot, 289,000 readers and 659,000 fetches. Lengths and guesses came at any moment, even
  between asking and supplying. Each gave the selection, within README.md's limits on pages and room.
- 583,000 searches of every length under 280 with a settling point, or under 140 with a guess. None
  went over its limits.
- 12,000 single requests, against the least hold-back found by brute force. All were as README.md says.
- Items that are optional, unique, Text, or records with a NaN, and README.md's examples.
- Time: 100,000 requests in a chain, a reader that holds 20 million items, pages of 1 to 16 million
  items, and 20,000 guesses in one fetch. Within README.md's limits for strangers, the slowest chain
  took under 2 s, though its text can be 87 MB.

### Gaps for the owner to decide
These follow from the rules as written, so they aren't counted as bugs. The first two give wrong items
with no warning.
1. **A page that's supplied twice is taken as the next page.** Fetch all of 0 to 7 in pages of 3. Ask
   for page 0, and supply `[0, 1, 2]` twice, as a retry whose first reply came late would. Both are
   accepted, and the fetch gives 0, 1, 2, 0, 1, 2, 6, 7. Should a page that wasn't asked for be refused?
2. **A wrong length isn't always refused.** With 95 items in pages of 10, the last three are 27 to 29 if
   it's told 30, and every 25th is just 0 and 25 if it's told 45. No page that it asks for shows
   otherwise, and a check would cost another request. Is it enough that README.md warns of this?
3. **A slice that settles ignores a right guess, however far off it settles.** With the largest Int
   for "no limit", `first(Int.max_value()).last(3)` of 1,000,003 items in pages of 100 takes 27 requests
   despite a right guess, where `last(3)` takes 1. NOTES.md already asks about this.
4. **A near miss may save nothing.** For the last three of that list, a guess of 1,000,150 takes 26
   requests, as no guess does, and holds up to 2,400 items instead of 1,700. A service's estimate would
   often be that far off. Should the search go outward from the guess?
5. **`count()` on `Positions` visits every position.** It took 21 s for ten billion, where `count` is a
   field. The two are easy to mix up.

The owner has already accepted these, and they're still so: `[10000000::-10000000]` holds ten million
items to pick 2, twenty requests like `[-a:b]` make 1.5 million cases (3 s and 630 MB), and 4,000 of the
largest backward step take over two minutes to chain.

### What's called proved
README.md left items other than Ints to "your program's own `stet prove`", which doesn't prove the rules
for them. In a copy of the package, `pick` was made to take the wrong items, and both `next` methods to
drop every other one. A program that used all three on Text still passed `stet prove`. `stet prove deps`
did fail, but on the package's own proofs, such as that of `pick<Int>`.

## 2027-01-08, at 9d00373
No bug found. This review looked where the one above didn't.

### What was tried
- Rule 9, against the package as it was before guesses, at 7212bfb. In 60,000 fetches, with ignored
  guesses before and after each page and with page sizes up to the largest Int, both asked for the same
  pages.
- 3.6 million small searches with two guesses each, and 400,000 with up to seven guesses, at lengths up
  to the largest Int. All gave the selection, within README.md's limits on pages and room.
- Other kinds of caller: `stet run`, `stet test`, a release, slices as constants, fetches in tasks, and
  a library called from Python.
- Long runs: a billion items through a reader, and 200 million through a reversed fetch, in 14 MB. Also
  strides up to 2^40, and `hold_back()`, a reader and a fetch for 100 requests with 769 cases, which
  took under 2 s each.
- The hold-back of 9,600 chains, against the least that's possible. It was never too small, and was 0
  whenever 0 would do. It was the least for 94% of the small chains, as README.md says, but for only
  68% of those that stride several times (`striding_chain` in the tests).
- Lists that change during a fetch, and services that misbehave. See below.

### Gaps for the owner to decide
These also follow from the rules as written. The first three give wrong items with no warning.
1. **Asking whether a fetch is done can change which page a reply belongs to.** Fetch the last three of
   100 items in pages of 10. Ask for page 0, tell the length while that request is out, and test
   `wanted_page() is none`, which is the only way to ask. That names page 9, so page 0's reply is taken
   for it, and the fetch gives 7 to 9 instead of 97 to 99. Should `supply` take the page's number? That
   would also catch the page that's supplied twice, in the review above.
2. **A service that caps its pages seems to have a short list.** Ask for pages of 500 from one that has
   1,000 items but sends at most 100. `Slice()` gives just 0 to 99, and the last three are 97 to 99.
   Likewise, if page 2 of 95 items in pages of 10 wrongly comes back empty, the last three are 17 to 19.
   Should README.md warn that the page size has to be the one that the service really uses?
3. **A list that grows at the front repeats items.** Fetch the first six of 7 down to 1, in pages of 3,
   and put 8 in front after the first page. It gives 7, 6, 5, 5, 4, 3. No fetch could tell, and README.md
   mentions "a list that doesn't change" only under what's proved. Should it say so beside the example?
4. **Once it's told a true length, a fetch of a growing log can't finish.** Fetch the last three of 95
   items in pages of 10, and pass on the length from the first reply, as README.md's example suggests.
   If a 96th item is then added, page 9 is refused as a contradiction, and so was each of 998 retries,
   though README.md says "you can try again". Untold, the same fetch finishes. Should README.md advise
   `guess_length` for a list that may grow?
5. **A chain of plain requests can take quadratic time.** `first(1_000_000).last(999_999).first(999_998)`
   and so on adds a case with each request. Chaining 1,000 took 0.4 s, 4,000 took 7 s, and 20,000 took
   three minutes. Joining the same 20,000 in halves with `then` took 0.4 s. NOTES.md accepts any cost,
   but README.md warns only of `[-a:b]` and backward steps. Should it name this too?
