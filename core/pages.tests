fn count_on(page: Int, size: Int, length: Int) -> Size { (length - page * size).clamp(0, size) }

test "two pages are accepted just if some list has both, and leave just those lists' lengths" {
  var pages = Pages.new(3), lengths = List.filled_by(20, length => length)
  for _ in 0..2 {
    (page, count) = (each(0..4), each(0..=3))
    fitting = lengths.filter(length => count_on(page, 3, length) == count)
    if fitting.is_empty() {
      expect pages.accept_page(page, count) fails :contradiction
    } else {
      pages.accept_page(page, count)
      lengths = fitting
    }

    for length in 0..20 {
      expect lengths.has(length) == (pages.shortest <= length <= pages.longest)
    }
  }
}

test "no list is shorter than empty, or longer than the largest Int" {
  var pages = Pages.new(10)
  expect pages.accept_length(each(-1, Int.min_value())) fails :contradiction
  expect pages.accept_page(Int.max_value() / 10, each(8, 10)) fails :contradiction
  pages.accept_page(Int.max_value() / 10, 7)
  expect pages.shortest == Int.max_value()
}

test "a search doubles and then halves" {
  var pages = Pages.new(10), tried = List<Int>()
  while pages.shortest < pages.longest {
    page = pages.probe()
    tried.push(page)
    pages.accept_page(page, count_on(page, 10, 95))
  }

  expect tried == [0, 2, 6, 14, 10, 8, 9] and pages.shortest == 95
}
