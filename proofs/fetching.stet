// Why a fetch can go by the selection of the longest list that fits its replies.

part of slices

spec fn has_supplied_items<T: Owned>(stock: Stock<T>, pages: Pages) -> Bool {
  every position: Int { stock.input.has(position) == pages.had_item(position) }
}

// This is that selection, and any other list that fits would only cut it short.
spec fn is_foreseen(picked: Positions, slice: Slice, pages: Pages) -> Bool {
  resolves_to(slice, pages.longest, picked) and slice.is_foreseeable(pages.shortest, pages.longest)
}

// If the stock has a selection, it begins with that one, and none of its other items has come.
spec fn only_loses_its_tail<T: Owned>(stock: Stock<T>, slice: Slice, pages: Pages) -> Bool {
  earlier = stock.picked else return true
  slice.is_foreseeable(pages.shortest, pages.longest)
    and (every picked: Positions {
      not resolves_to(slice, pages.longest, picked) or earlier.begins_with(picked)
    })
    and every index in slice.count_at(pages.longest)..earlier.count {
      index < 0 or not stock.input.has(earlier.at(index))
    }
}

proof fn foreseen_at(slice: Slice, pages: Pages, length: Int) {
  require slice.is_foreseeable(pages.shortest, pages.longest), pages.allows(length)
  claim slice.is_cut_short(length, pages.longest)
}

proof fn decided_is_foreseeable(slice: Slice, settles_at: Length?, pages: Pages) {
  require if settles_at is some(length) { slice.is_settled_from(length) }
  claim if is_decided(settles_at, pages) { slice.is_foreseeable(pages.shortest, pages.longest) }
}

proof fn narrowing_cuts_short<T: Owned>(
  stock: Stock<T>,
  slice: Slice,
  before: Pages,
  pages: Pages,
) {
  require before.shortest <= pages.shortest, pages.longest <= before.longest
  require has_supplied_items(stock, pages)
  require if stock.picked is some(picked) { is_foreseen(picked, slice, before) }
  claim only_loses_its_tail(stock, slice, pages)

  if stock.picked is not none { foreseen_at(slice, before, pages.longest) }
}

// A released item has come, so it's in bounds for every list that fits, and none of them cuts it.
proof fn released_is_certain<T: Owned>(stock: Stock<T>, slice: Slice, pages: Pages, length: Int) {
  require has_supplied_items(stock, pages), pages.allows(length)
  require if stock.picked is some(picked) { is_foreseen(picked, slice, pages) }
  claim if stock.picked is some(picked) {
    stock.released <= slice.count_at(length) <= picked.count and every index in 0..stock.released {
      slice.position_at(length, index) == picked.at(index) and picked.at(index) < length
    }
  }

  in_bounds(slice, length)
  if stock.picked is not none { foreseen_at(slice, pages, length) }
}

proof fn picks_below_settling(slice: Slice, settles_at: Length?, length: Length, index: Length) {
  require if settles_at is some(from) { slice.is_settled_from(from) }
  claim if settles_at is some(from) and index < slice.count_at(length) {
    slice.position_at(length, index) < from
  }
}

// The picked items of one page come together in the selection, so none has to wait for another
// page.
proof fn needed_page_leaves_nothing<T: Owned>(
  before: Stock<T>,
  stock: Stock<T>,
  pages: Pages,
  page: Length,
) {
  require has_supplied_items(stock, pages), pages.accepted.has(page)
  require before.held.size == 0, stock.is_caught_up()
  require before.picked is some(earlier)
    and stock.picked is some(picked)
    and earlier.begins_with(picked)
    and is_on_page(earlier.at(before.released), page, pages.size)
    and every index in 0..picked.count { picked.at(index) < pages.longest }
  require every position: Int {
    if before.input.has(position) {
      stock.input.has(position)
    } else {
      not stock.input.has(position) or is_on_page(position, page, pages.size)
    }
  }

  claim stock.held.size == 0

  if stock.picked is some(picked) and stock.held.keys().first() is some(waiting) {
    prove stock.held.has(waiting)
    prove before.released <= stock.released < picked.count
    prove before.awaits(waiting) and not before.held.has(waiting)

    // The next item lies between two that are on the page, so it came too, and would be released.
    prove is_on_page(picked.at(stock.released), page, pages.size)
    prove picked.at(stock.released) / pages.size == page
  }
}

spec fn is_on_page(position: Int, page: Int, page_size: Int) -> Bool {
  0 <= position - page * page_size < page_size
}
