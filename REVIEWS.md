# Reviews

## 2027-01-08, at 85b212c
No bug found.

### What was tried
All of it ran in programs that import the package.
- 60,000 random chains, with ends and steps up to the largest Int, against Python's slicing: their
  positions, text, independence, `settles_at()`, and whether the hold-back is unbounded. Another
  10,000 were chained with themselves.
- On the first lot, 289,000 readers and 659,000 fetches. Lengths and guesses came at any moment, even
  between asking and supplying. Each gave the selection, within README.md's limits on pages and room.
- 583,000 searches of every length under 280 with a settling point, or under 140 with a guess. None
  went over its limits.
- 12,000 single requests, against the least hold-back found by brute force. All were as README.md says.
- Items that are optional, unique, Text, or records with a NaN, and README.md's examples.
- Time: 100,000 requests in a chain, a reader that holds 20 million items, pages of 1 to 16 million
  items, and 20,000 guesses in one fetch. Within README.md's limits for strangers, the slowest chain
  took under 2 s, though its text can be 87 MB.

### Gaps for the owner to decide
These follow from the rules as written, so they aren't counted as bugs. The first two give wrong items
with no warning.
1. **A page that's supplied twice is taken as the next page.** Fetch all of 0 to 7 in pages of 3. Ask
   for page 0, and supply `[0, 1, 2]` twice, as a retry whose first reply came late would. Both are
   accepted, and the fetch gives 0, 1, 2, 0, 1, 2, 6, 7. Should a page that wasn't asked for be refused?
2. **A wrong length isn't always refused.** With 95 items in pages of 10, the last three are 27 to 29 if
   it's told 30, and every 25th is just 0 and 25 if it's told 45. No page that it asks for shows
   otherwise, and a check would cost another request. Is it enough that README.md warns of this?
3. **A slice that settles ignores a right guess, however far off it settles.** With the largest Int
   for "no limit", `first(Int.max_value()).last(3)` of 1,000,003 items in pages of 100 takes 27 requests
   despite a right guess, where `last(3)` takes 1. NOTES.md already asks about this.
4. **A near miss may save nothing.** For the last three of that list, a guess of 1,000,150 takes 26
   requests, as no guess does, and holds up to 2,400 items instead of 1,700. A service's estimate would
   often be that far off. Should the search go outward from the guess?
5. **`count()` on `Positions` visits every position.** It took 21 s for ten billion, where `count` is a
   field. The two are easy to mix up.

The owner has already accepted these, and they're still so: `[10000000::-10000000]` holds ten million
items to pick 2, twenty requests like `[-a:b]` make 1.5 million cases (3 s and 630 MB), and 4,000 of the
largest backward step take over two minutes to chain.

### What's called proved
README.md left items other than Ints to "your program's own `stet prove`", which doesn't prove the rules
for them. In a copy of the package, `pick` was made to take the wrong items, and both `next` methods to
drop every other one. A program that used all three on Text still passed `stet prove`. `stet prove deps`
did fail, but on the package's own proofs, such as that of `pick<Int>`.
