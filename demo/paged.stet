// Fetches the end of a remote log that comes in pages.

import slices { Fetch, Slice }

const page_size = 100

// Stands in for a request to a service that has a million lines, and doesn't say so.
fn get_page(page: Int) -> List<Text> {
  first = page * page_size
  List.filled_by((1_000_000 - first).clamp(0, page_size), offset => "line {first + offset}")
}

fn main() {
  var fetch = Fetch<Text>.new(Slice().last(3), page_size), requests = 0
  while fetch.wanted_page() is some(page) {
    fetch.supply(page, get_page(page))
    requests += 1
    while fetch.next() is some(line) { Console.print(line) }
  }

  Console.print("That took {requests} requests")
}
