# slices
This is a Stet package for selections such as "all but the last three" or "every second one backward".
It's for lazy views and remote lists, which often get several slicing requests before anyone knows how
long the data is. You combine the requests into one `Slice`, and apply it later to a length, a list, a
stream or a list that comes in pages.

Add it to your program with `stet add PATH-TO-THIS-FOLDER local/slices`. Each example below runs as shown
under `stet test`, and demo/ has whole programs.

## Building and using a slice
`Slice()` picks everything, and each call after it picks from what's left. Once you know the length,
`resolve` gives the positions. If you have the list, `pick` gives the items.

```stet
import local/slices { Slice }

test "all but the last three, and then every second one backward" {
  view = Slice().drop_last(3).step_by(-2)

  expect view.resolve(10).list() == [6, 4, 2, 0]
  expect view.pick([10, 11, 12, 13, 14, 15, 16]) == [13, 11]
}
```

If the items arrive one at a time, give them to a `Reader`. The slice's `hold_back()` says how many the
reader may have to keep while it waits to see whether more will come.

```stet
import local/slices { Reader, Slice }

test "all but the last three, in one pass" {
  view = Slice(stop: -3)
  expect view.hold_back() == :at_most(3)

  var reader = Reader<Int>.new(view), output = List<Int>()
  for item in 10..15 {
    reader.push(item)
    while reader.next() is some(ready) { output.push(ready) }
  }

  expect output + reader.finish() == [10, 11]
}
```

## Fetching from pages
Many services send a list in pages of a fixed size. Pages are numbered from 0, and page `p` begins at
position `p * page_size`. A page is short or empty where the list ends, and empty after that.

A `Fetch` applies a slice to such a list, and needs few of its pages. It names a page, you get that page
and supply its items, and you take the picked items as they become ready.

```stet
import local/slices { Fetch, Slice }

// Stands in for a request to a service that has a million items, in pages of 100.
fn get_page(page: Int) -> List<Int> {
  List.filled_by((1_000_000 - page * 100).clamp(0, 100), offset => page * 100 + offset)
}

test "the last three of a million, in 27 requests" {
  var fetch = Fetch<Int>.new(Slice().last(3), 100), output = List<Int>(), requests = 0
  while fetch.wanted_page() is some(page) {
    fetch.supply(page, get_page(page))
    requests += 1
    while fetch.next() is some(item) { output.push(item) }
  }

  expect output == [999_997, 999_998, 999_999] and requests == 27
}
```

Most of those requests search for the list's end. To spare them, call `tell_length` or `guess_length`.
- **Tell the length only if it's true and the list won't change.** If you tell 95 in pages of 10, and a
  96th item arrives, page 9 is refused as a contradiction, however often you get it again. If you tell 30
  for that list of 95, you get 27 to 29 as the last three, with no warning.
- **If you have an estimate, or the list may grow at the back, give the length as a guess.** A wrong guess
  only costs requests. Guess just once, since a new guess from every reply can chase a fast-growing
  list's end forever.
- **Any other change can repeat or miss items unnoticed,** such as adding one at the front, or removing
  one.

**The page size has to be the one that the service really uses,** since a short page ends the list. If you
ask for pages of 500 from a list of 1,000, and the service sends 100 at most, you get only the first 100
items, with no warning. Had you told the length first, that page would be refused as a contradiction. A
wrong page size can also give you the wrong items, or get pages refused as too long.

## What's proved, and what's only tested
Stet's prover has checked these promises for every input:
- A combined slice picks exactly the positions that its steps would pick in turn, in the same order. None
  is out of bounds.
- A slice is declared independent of length only when no sufficiently long input could change its
  selection.
- A reader gives the whole selection in one pass, and never holds back more than `hold_back()` says.
- If the list doesn't change and the replies are true, a fetch never gives a wrong item, however late,
  often or out of order they come. If you supply each page that it names, once and before you ask again,
  it ends, refuses nothing and gives exactly the selection. Both hold whatever you guess, and whether or
  whenever you tell the length.
- If the list only grows at the back and you never tell its length, no page is refused that you read
  after it's named, and supply once, before you ask again. A finished fetch gives the selection at some
  length from the list's first to its last. It may never finish if the list keeps growing.
- A fetch never asks again for a page that it accepted. No reply or guess makes it panic, and a refused
  reply changes nothing.

`pick`, `Reader` and `Fetch` are proved for items that are Ints. Other types run the same code, but your
own program's `stet prove` doesn't prove these rules for them.

It's only tested that the hold-back is usually the least possible, that a search wastes few pages and
holds few items, that every independent slice is declared so, and that a slice's text is right.
[The checks in detail](#the-checks-in-detail) completes both lists.

## A slice's calls
| To build | Picks |
|-|-|
| `Slice()` | Everything. |
| `Slice(start, stop, step)` | What Python's `[start:stop:step]` does. Any of the three can be left out. |
| `Slice.between(:front(1), :back(3))` | The items between two ends. Unlike -0, `:back(0)` is the back. |
| `s.then(t)` | What `t` picks from the items that `s` picks. |
| `s.reversed()` | The same items in the opposite order. |
| `s.first(k)`, `s.last(k)` | The first or last `k` of them, or all if there are fewer. |
| `s.drop_first(k)`, `s.drop_last(k)` | All but those. |
| `s.step_by(k)` | Every `k`th from the first, or backward from the last if `k` is negative. |

A step of 0 or a negative count is a caller's mistake, and panics. Check a number from outside with
`Step.of(k)` or `Length.of(k)`. Any other Int will do, and no chain overflows.

| To ask | Returns |
|-|-|
| `s.resolve(length)` | `Positions`, with `first`, `step`, `count`, `get(i)`, `last()`, `has(position)` and `list()`. A `for` can loop over it. |
| `s.pick(items)` | A copy of the picked items. |
| `s.is_independent_of_length()` | Whether all sufficiently long inputs give the same positions. |
| `s.settles_at()` | The least length from which they do, or none. |
| `s.hold_back()` | How many items a one-pass reader needs room for: `:at_most(k)` or `:unbounded`. |
| `Reader<T>.new(s)` | Such a reader, with `push(item)`, `next()`, `finish()` and `held_count()`. Its `has_enough()` says that you can stop reading. |
| `Fetch<T>.new(s, page_size)` | A fetch from a list that comes in pages. Its calls are below. |
| `"{s}"`, `s.case_count()` | The cases, and how many there are. |

A reader's `next()` returns none if no item is ready. An item can be certain and still not be ready until
more input comes, or until `finish()`.

`get`, `last` and `has` take no longer for a huge selection. `Positions` also has an iterator's other
methods, which go through it one position at a time, so write `count` and not `count()`.

## A fetch's calls
| Call | What it does |
|-|-|
| `wanted_page()` | Names the page to get, or returns none if the fetch is done. |
| `supply(page, items)` | Takes a reply, with the number of the page that it's for. Any Int will do. |
| `tell_length(n)` | Takes the length of a list that won't change, at any time, even between those two calls. It can make items ready. |
| `guess_length(n)` | Takes a guess at the length, also at any time. It's never refused. See below. |
| `next()` | Returns the selection's next item, if that's ready. |
| `held_count()` | How many items it has that aren't ready. |

A page size below 1 is a caller's mistake, and panics, so check one from outside with `PageSize.of(k)`.

A fetch waits for the page that `wanted_page()` last named, even if a length or a guess has been given
since. If it has named none since it last accepted a page, it waits for the one that it would name.

### Refusals
`supply` and `tell_length` fail with a `Refusal`, the first of these that applies. Refused items are
dropped, and the fetch stays as it was.

| Refusal | Why |
|-|-|
| `:done` | A page was supplied when the fetch was done. |
| `:wrong_page` | It isn't the page that the fetch is waiting for. |
| `:too_long` | The page has more than `page_size` items. |
| `:contradiction` | No list could give this page or length along with those already accepted. |

A reply that comes late, twice or out of order is refused, unless the fetch is waiting for that page.
Drop it with `fetch.supply(page, items) catch :wrong_page | :done { continue }`, since the fetch asks for
any page that it still needs.

A false page or length is caught only if it's too long or contradicts another. Otherwise you can get wrong
items with no warning, or have good pages refused. A page that was read before the list grew may also be
refused as a contradiction, if you hadn't yet been asked for it.

After `:too_long` or `:contradiction`, trying again helps only if the refused reply was the one at fault.
A fetch never takes back a page or a length that it accepted. If one of those was false or is out of
date, you need a new fetch.

### What a fetch costs
- Once a fetch is told the length, it asks only for pages with a picked item, in the selection's order.
  Told before it has named a page, it holds nothing.
- If `hold_back()` is `:at_most(0)`, it holds nothing either. Untold, it asks for the pages that it
  would pick from in a long enough list, and stops after the last of those or the first short one.
- Otherwise it searches for the list's end. If the list's count of pages has `b` binary digits, at most
  `2b + 2` of the pages that it asks for have no picked item, and it holds at most that many pages'
  worth of items. Each guess that isn't ignored raises both limits by two at most.
- It asks for no page that begins at or past `settles_at()`. If the list reaches that length, at most
  one page that it asks for has no picked item.

Its time goes by the items supplied, and not by those skipped: about 20 ns an item, in pages of 100.

### Guessing the length
A fetch that's searching asks next for the page where the guess puts the last item. So a right guess gets
the last three of 1,000,003 items, in pages of 100, in one request instead of 26.
- If that page is short but not empty, it ends the search, even if the guess was a little off.
- A full page doesn't show that the list ends there. So a guess that's a multiple of the page size
  also needs the page after it to be empty, and the last three of a million take two requests.
- Once a page rules the guess out, the fetch forgets it, and searches on from what it has seen. A near
  miss that lands on another page may save nothing.

A guess is ignored if it's below 1, if the accepted replies rule it out, or if the length is known.
Even a right one is ignored if the slice has a `settles_at()`, or a `hold_back()` of `:at_most(0)`. Any
other guess replaces the one before.

## Cases
A slice doesn't remember its steps. It keeps a case for each range of lengths, whose formulas may use
remainders. This is `Slice().drop_first(1).step_by(2).last(3).reversed()`, where `n` is the length:

    0 <= n < 2: nothing
    2 <= n < 6: first n - 1 - n % 2, step -2, count n / 2
    6 <= n: first n - 1 - n % 2, step -2, count 3

Large ends and steps need no more cases than small ones, and resolving a short chain takes 100 to
250 ns at any length. But a long chain can grow in three ways:
- Even plain requests can each add a case, and then chaining them one at a time takes quadratic time.
  4,000 requests like `first(1_000_000).last(999_999).first(999_998)` take about 5 seconds. Joined in
  halves, as below, they take under 0.1.
- A request adds a few cases at most, until the chain has one like `[-a:b]`, whose count rises and then
  falls. A chain of those can pick and unpick items twice as often with each request, and then its
  cases double too. Twenty requests can make 1.5 million cases.
- Steps multiply, and each backward one can add a remainder, so a single case grows. 4,000 requests
  with the largest backward step make only two cases, but take about two minutes to chain.

So if strangers send the requests, limit how many a slice may have, and also check `case_count()` after
each. With limits of 100 requests and 1,000 cases, the slowest chains that were tried took about a
second.

To join requests in halves, make a slice of each, and combine those with `then`. It picks the same items.

```stet
import local/slices { Slice }

fn joined(requests: [Slice]) -> Slice {
  if requests.size <= 1 { return requests.first() else Slice() }
  half = requests.size / 2
  joined(requests[..half]).then(joined(requests[half..]))
}

expect joined([Slice().first(9), Slice().last(4), Slice().first(2)]).resolve(20).list() == [5, 6]
```

## How much to hold back
`hold_back()` is for a reader that hands the selection on in its order, and learns the length only when
the input ends. It counts items, so the last three of every thousandth need room for 3. The number is
always enough, and it's `:unbounded` only if no number would be.

It's the least that any reader could manage for a single request, unless that steps backward by 2 or
more, when it may be over by less than one step. It's also the least for about 19 in 20 small random
chains. The others get a larger number, mostly because the items that could still be picked are
unevenly spaced, and the reader keeps those in between. With a large step it can be far larger:
`[1000::-1000]` gets 1,000 where 2 would do, and `[::-2][::-1000][:1000]` gets 1,998,002 where 2,000
would.

## The checks in detail
The proofs rely on the claims of std and of Stet's big integers. "Never panics" leaves out running out of
stack or memory, and "ends" puts no limit on the time.

This is also proved of a slice, at every length:
- It picks what the first table says, and `get`, `last` and `has` answer rightly for any Int. Neither they
  nor `resolve` ever panic.
- Building it from valid steps and counts ends and never panics. So does asking for its independence,
  `settles_at()` or `hold_back()`.
- Independence covers inputs that are too long for an Int, and a length from `settles_at()` is the least.

This is also proved of a reader, on every input whose length an Int can hold:
- `next()` and then `finish()` give exactly the picked items in order, however seldom `next()` is called.
- It keeps to the hold-back between calls, and has no other items once `next()` has returned none.
- `has_enough()` is true from `settles_at()` on, and only when no longer input could change the selection.
- `new`, `push` and `finish` never panic. A whole pass over a list ends, never panics and gives the
  selection within the hold-back, even if it stops at `has_enough()`.

This is also proved of a fetch, whatever the replies and guesses are:
- `next()` gives the selection in order, for any list that could have given the accepted replies, and all
  of it once the fetch is done.
- It asks for no page whose first position would overflow, or is at or past `settles_at()`.
- `new`, `wanted_page`, `supply`, `tell_length`, `guess_length` and `next` never panic.
- It refuses replies and ignores guesses just as described above. An ignored guess changes nothing. Any
  other replaces the one before, and has no say in which replies are accepted.
- Told the length, or with a hold-back of 0, it asks for the page of the first picked item that it lacks,
  as though the list were as long as the replies allow. Told at the start, or with that hold-back, it
  holds nothing.
- Until a guess is confirmed or ruled out, it asks for the page of the guess's last item, or the next page
  if it has that one. For an unchanging list, that takes one true page, or two if the guess is a multiple
  of the page size. A right guess then ends the search.

These are only tested, against a model that slices real lists, on small requests and random chains:
- Every independent slice is declared so, and `settles_at()` and `has_enough()` find every slice that
  settles.
- `hold_back()` is `:unbounded` only if it has to be, and is as near the least as stated above. The proofs
  would allow any larger number.
- `held_count()` is the number of items still alive in a reader or a fetch, and a long enough input
  brings a reader's up to `hold_back()`.
- A search keeps to the limits above on wasted pages and held items, and a fetch with no hold-back stops
  at the first short page.
- A finished fetch of a growing list gives the selection at some length from its first to its last, even
  if some pages were read before they were named.
- The formulas in a slice's text give the positions that it picks.

The number of cases, the text's exact spelling, hold-backs up to the largest Int, and the order in which a
search with no guess asks for pages are tested on examples.
