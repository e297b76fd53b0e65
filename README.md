# slices
A Stet package for selections such as "all but the last three" or "every second one backward", which
combine into one value before the sequence's length is known.

Add it to your program with `stet add PATH-TO-THIS-FOLDER local/slices`.

```stet
import local/slices { Reader, Slice }

test "all but the last three, and then every second one backward" {
  view = Slice().drop_last(3).step_by(-2)

  expect view.resolve(10).list() == [6, 4, 2, 0]
  expect view.pick([10, 11, 12, 13, 14, 15, 16]) == [13, 11]
  expect not view.is_independent_of_length()
  expect view.hold_back() == :unbounded
}

test "all but the last three, in one pass" {
  view = Slice(stop: -3)
  expect view.hold_back() == :at_most(3)

  var reader = Reader<Int>.new(view), output = List<Int>()
  for item in 10..15 {
    reader.push(item)
    while reader.next() is some(ready) { output.push(ready) }
  }

  expect output + reader.finish() == [10, 11]
}
```

demo/main.stet and demo/paged.stet are whole programs to start from.

## Calls
| To build | Picks |
|-|-|
| `Slice()` | Everything. |
| `Slice(start, stop, step)` | What Python's `[start:stop:step]` does. Any of the three can be left out. |
| `Slice.between(:front(1), :back(3))` | The items between two ends. Unlike -0, `:back(0)` is the back. |
| `s.then(t)` | What `t` picks from the items that `s` picks. |
| `s.reversed()` | The same items in the opposite order. |
| `s.first(k)`, `s.last(k)` | The first or last `k` of them, or all if there are fewer. |
| `s.drop_first(k)`, `s.drop_last(k)` | All but those. |
| `s.step_by(k)` | Every `k`th from the first, or backward from the last if `k` is negative. |

A step of 0 or a negative count is a caller's mistake, and panics. Check a number from outside with
`Step.of(k)` or `Length.of(k)`. Any other Int will do, and no chain overflows.

| To ask | Returns |
|-|-|
| `s.resolve(length)` | `Positions`, with `first`, `step`, `count`, `get(i)`, `last()`, `has(position)` and `list()`. A `for` can loop over it. |
| `s.pick(items)` | A copy of the picked items. |
| `s.is_independent_of_length()` | Whether all sufficiently long inputs give the same positions. |
| `s.settles_at()` | The least length from which they do, or none. |
| `s.hold_back()` | How many items a one-pass reader needs room for: `:at_most(k)` or `:unbounded`. |
| `Reader<T>.new(s)` | Such a reader, with `push(item)`, `next()`, `finish()` and `held_count()`. Its `has_enough()` says that you can stop reading. |
| `Fetch<T>.new(s, page_size)` | A fetch from a list that comes in pages. See below. |
| `"{s}"`, `s.case_count()` | The cases, and how many there are. |

`get`, `last` and `has` take no longer for a huge selection. `Positions` also has an iterator's other
methods, which go through it one position at a time, so write `count` and not `count()`.

## Fetching from pages
A `Fetch` applies a slice to a remote list, and asks for few of its pages. You make the requests.

```stet
import local/slices { Fetch, Slice }

// Stands in for a request to a service that has a million items, in pages of 100.
fn get_page(page: Int) -> List<Int> {
  List.filled_by((1_000_000 - page * 100).clamp(0, 100), offset => page * 100 + offset)
}

test "the last three of a million, in 27 requests" {
  var fetch = Fetch<Int>.new(Slice().last(3), 100), output = List<Int>(), requests = 0
  while fetch.wanted_page() is some(page) {
    fetch.supply(page, get_page(page))
    requests += 1

    // If the first reply gives the list's length, pass it to `fetch.guess_length` here.
    // Use `fetch.tell_length` only if the list won't change.
    while fetch.next() is some(item) { output.push(item) }
  }

  expect output == [999_997, 999_998, 999_999] and requests == 27
}
```

If the list might change while you fetch it:
- **Tell the length only for a list that won't change.** If you tell 95 in pages of 10, and a 96th
  item arrives, page 9 is refused as a contradiction, however often you get it again.
- **If it may grow at the back, give the length as a guess.** Then no page that you're asked for is
  refused, and a finished fetch gives the selection at some length from the list's first to its last.
  Guess just once, since a new guess from every reply can chase a fast-growing list's end forever.
- **Any other change can repeat or miss items unnoticed,** such as adding one at the front, or removing
  one.

**The page size has to be the one that the service really uses,** since a short page ends the list. If you
ask for pages of 500 from a list of 1,000, and the service sends 100 at most, you get only the first 100
items, with no warning. Had you told the length first, that page would be refused as a contradiction. A
wrong page size can also give you the wrong items, or get pages refused as too long.

Pages are numbered from 0, and page `p` begins at position `p * page_size`. A page is short or empty
where the list ends, and empty after that. A page size below 1 is a caller's mistake, and panics, so
check one from outside with `PageSize.of(k)`.

| Call | What it does |
|-|-|
| `wanted_page()` | Names the page to get, or returns none if the fetch is done. |
| `supply(page, items)` | Takes a reply, with the number of the page that it's for. Any Int will do. |
| `tell_length(n)` | Takes the length of a list that won't change, at any time, even between those two calls. It can make items ready. |
| `guess_length(n)` | Takes a guess at the length, also at any time. It's never refused. See below. |
| `next()` | Returns the selection's next item, if that's ready. |
| `held_count()` | How many items it has that aren't ready. |

A fetch waits for the page that `wanted_page()` last named, even if a length or a guess has been given
since. If it has named none since it last accepted a page, it waits for the one that it would name.

`supply` and `tell_length` fail with a `Refusal`, the first of these that applies. Refused items are
dropped, and the fetch stays as it was.

| Refusal | Why |
|-|-|
| `:done` | A page was supplied when the fetch was done. |
| `:wrong_page` | It isn't the page that the fetch is waiting for. |
| `:too_long` | The page has more than `page_size` items. |
| `:contradiction` | No list could give this page or length along with those already accepted. |

A reply that comes late, twice or out of order is refused as `:wrong_page` or `:done`, unless the fetch
is waiting for that page. You can drop it and carry on, since the fetch asks for any page that it still
needs.

```stet
import local/slices { Fetch, Slice }

test "a reply that a retry brings twice is dropped" {
  replies: List<(Int, List<Text>)> = [(0, ["a", "b"]), (0, ["a", "b"]), (1, ["c"]), (1, ["c"])]
  var fetch = Fetch<Text>.new(Slice(), 2), output = ""
  for (page, items) in replies {
    fetch.supply(page, items) catch :wrong_page | :done { continue }
    while fetch.next() is some(item) { output.add(item) }
  }

  expect output == "abc"
}
```

After `:too_long` or `:contradiction`, trying again helps only if the refused reply was the one at fault.
A fetch never takes back a page or a length that it accepted. If one of those was false or is out of
date, you need a new fetch.

What a fetch costs depends on what it knows:
- Once told the length, it asks only for pages with a picked item, in the selection's order. Told
  before it has named a page, it holds nothing.
- If `hold_back()` is `:at_most(0)`, it holds nothing either. Untold, it asks for the pages that it
  would pick from in a long enough list, and stops after the last of those or the first short one.
- Otherwise it searches for the list's end. If the list's count of pages has `b` binary digits, at most
  `2b + 2` of the pages that it asks for have no picked item, and it holds at most that many pages'
  worth of items. Each guess that isn't ignored raises both limits by two at most.
- It asks for no page that begins at or past `settles_at()`. If the list reaches that length, at most
  one page that it asks for has no picked item.

Its time goes by the items supplied, and not by those skipped: about 20 ns an item, in pages of 100.

### Guessing the length
If you have only an estimate, or the length from last time, pass it to `guess_length`. A wrong length
can get good pages refused, or give you the wrong items. A wrong guess only costs requests.

```stet
import local/slices { Fetch, Slice }

test "the last three of 1,000,003, in one request instead of 26" {
  var fetch = Fetch<Int>.new(Slice().last(3), 100)
  fetch.guess_length(1_000_003)

  expect fetch.wanted_page() == 10_000
  fetch.supply(10_000, [1_000_000, 1_000_001, 1_000_002])
  expect fetch.wanted_page() is none and fetch.next() == 1_000_000
}
```

A fetch that's searching asks next for the page where the guess puts the last item.
- If that page is short but not empty, it ends the search, even if the guess was a little off.
- A full page doesn't show that the list ends there. So a guess that's a multiple of the page size
  also needs the page after it to be empty, and the last three of a million take two requests.
- Once a page rules the guess out, the fetch forgets it, and searches on from what it has seen. A near
  miss that lands on another page may save nothing.

A guess is ignored if it's below 1, if the accepted replies rule it out, or if the length is known.
It's also ignored if the slice has a `settles_at()`, or a `hold_back()` of `:at_most(0)`. Any other
guess replaces the one before.

## Cases
A slice doesn't remember its steps. It keeps a case for each range of lengths, whose formulas may use
remainders. This is `Slice().drop_first(1).step_by(2).last(3).reversed()`, where `n` is the length:

    0 <= n < 2: nothing
    2 <= n < 6: first n - 1 - n % 2, step -2, count n / 2
    6 <= n: first n - 1 - n % 2, step -2, count 3

Large ends and steps need no more cases than small ones, and resolving a short chain takes 100 to
250 ns at any length. But a long chain can grow in three ways:
- Even plain requests can each add a case, and then chaining them one at a time takes quadratic time.
  4,000 requests like `first(1_000_000).last(999_999).first(999_998)` take about 5 seconds. Joined in
  halves, as below, they take under 0.1.
- A request adds a few cases at most, until the chain has one like `[-a:b]`, whose count rises and then
  falls. A chain of those can pick and unpick items twice as often with each request, and then its
  cases double too. Twenty requests can make 1.5 million cases.
- Steps multiply, and each backward one can add a remainder, so a single case grows. 4,000 requests
  with the largest backward step make only two cases, but take about two minutes to chain.

So if strangers send the requests, limit how many a slice may have, and also check `case_count()` after
each. With limits of 100 requests and 1,000 cases, the slowest chains that were tried took about a
second.

To join requests in halves, make a slice of each, and combine those with `then`. It picks the same items.

```stet
import local/slices { Slice }

fn joined(requests: [Slice]) -> Slice {
  if requests.size <= 1 { return requests.first() else Slice() }
  half = requests.size / 2
  joined(requests[..half]).then(joined(requests[half..]))
}

test "4,000 requests, joined in halves" {
  requests = List.filled_by(4000, index => {
    count = 1_000_000 - index
    if index % 2 == 0 { Slice().first(count) } else { Slice().last(count) }
  })

  picked = joined(requests).resolve(2_000_000)
  expect picked.first == 2000 and picked.count == 996_001
}
```

## How much to hold back
`hold_back()` counts items, so the last three of every thousandth need room for 3. The number is
always enough, and it's `:unbounded` only if no number would be.

It's the least that any reader could manage for a single request, unless that steps backward by 2 or
more, when it may be over by less than one step. It's also the least for about 19 in 20 small random
chains. The others get a larger number, mostly because the items that could still be picked are
unevenly spaced, and the reader keeps those in between. With a large step it can be far larger:
`[1000::-1000]` gets 1,000 where 2 would do, and `[::-2][::-1000][:1000]` gets 1,998,002 where 2,000
would.

## What's proved
The rules about one call are claimed beside its code, and those about a whole loop in proved.stet.
Three limits apply throughout:
- "Never panics" leaves out running out of stack or memory, and "ends" puts no limit on the time.
- `pick`, `Reader` and `Fetch` are proved for items that are Ints. Other types run the same code, but
  your own program's `stet prove` doesn't prove these rules for them.
- The proofs rely on the claims of std and of Stet's big integers.

Building a slice from valid steps and counts ends and never panics. So does asking for its
independence, its `settles_at()` or its `hold_back()`.

For a slice, at every length:
- It picks what the first table says. A combined slice picks exactly the positions that its steps
  would pick in turn, in the same order.
- No resolved position is out of bounds, and resolving never panics.
- `get`, `last` and `has` give the right answer about those positions, for any Int, and never panic.
- It's declared independent of length only when no sufficiently long input could change its
  selection, even one that's too long for an Int. A length from `settles_at()` is the least from which
  the selection stays the same.

For a reader, on every input whose length an Int can hold:
- One pass gives the whole selection. What `next()` returns, followed by what `finish()` does, is
  exactly the picked items in order, however seldom `next()` is called.
- Between calls, it never holds back more items than `hold_back()` says. Once `next()` has returned
  none, those are all the items that it has.
- `has_enough()` is true from the length that `settles_at()` gives, and only when no longer input
  could change the selection.
- `new`, `push` and `finish` never panic.
- A whole pass over a list ends, never panics, and gives the selection in that room, whether or not it
  stops at `has_enough()`.

For a fetch, with any page size of 1 or more, and whatever the replies and guesses are:
- `next()` gives the selection in order, for any list that could have given the accepted replies. Once
  the fetch is done, it gives all the rest.
- It never asks again for a page that it accepted.
- It asks for no page whose first position would overflow, or is at or past `settles_at()`.
- A reply is refused just when the table of refusals says so, and a refusal changes nothing.
- `new`, `wanted_page`, `supply`, `tell_length`, `guess_length` and `next` never panic.
- Once told the length, it asks for the page of the first picked item that it lacks. Told at the
  start, it holds nothing.
- With a hold-back of 0 it holds nothing, even if it's never told the length. It asks for pages in the
  same way, as though the list were as long as the replies allow.
- A guess is ignored just when "Guessing the length" says so, and then changes nothing. Any other
  replaces the one before, and has no say in which replies are accepted.
- Until a guess is confirmed or ruled out, the fetch asks for the page of its last item. If it already
  has that page, it asks for the next.

For a fetch that's given true replies, from a list that doesn't change:
- It never gives a wrong item, however late, often or out of order the replies come. If it's done, it
  gives the whole selection.
- If you supply each page that it names, once and before you ask again, it ends, refuses nothing and
  gives exactly the selection, whether or whenever it's told the length, and whatever is guessed.
- One page confirms or rules out a guess that isn't ignored, or two if the guess is a multiple of the
  page size. If the guess was right, the search is then over.

For a fetch that's never told the length, from a list that only grows at the back, whatever is guessed:
- No page is refused, if you read each one after it's named, and supply it once, before you ask again.
- If that fetch finishes, it gives the selection at some length from the list's first to its last. It
  may never finish if the list keeps growing.

A false reply for the awaited page, or a false length, is caught only if it's too long or contradicts
another. Otherwise you can get the wrong items with no warning. Told that a list of 95 has 30 items, a
fetch in pages of 10 gives 27 to 29 as the last three.

## What's only tested
These are compared with a model that slices real lists, for every small request and for random chains:
- That every slice which is independent of length is declared so, and that `settles_at()` and
  `has_enough()` find every slice that settles.
- That `hold_back()` is `:unbounded` only if it has to be, and how near it is to the least possible.
  The proofs would allow any larger number. Sizes up to the largest Int are tested on examples.
- That `held_count()` is the number of items still alive in a reader, counted as they're dropped, and
  that a long enough input brings it up to `hold_back()`.
- That a fetch's search keeps to `2b + 2` wasted pages and pages' worth held, and two more for each
  guess, or to one wasted page if the list reaches `settles_at()`. Lengths next to each power of two
  are tested too.
- That a fetch with no hold-back stops at the first short page, and that a fetch's `held_count()` is the
  number of items still alive in it.
- That a finished fetch of a growing list gives the selection at some length from its first to its last,
  even if some pages were read before they were named.
- That the formulas in a slice's text give the positions that it picks.

The number of cases, the text's exact spelling, and the order in which a search with no guess asks for
pages are tested on examples.
