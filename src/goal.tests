expect Name.of("buy-2_b") is not none and Name.of("a".repeat(64)) is not none
expect Name.of(each("", "Buy", "buy now", "b/c", "é")) is none and Name.of("a".repeat(65)) is none

test "a step matches each of its pages, and with `below` those beneath it on the same host" {
  for (page, seen, is_beneath) in [
    ("/shop", "/shop/hats/red", true),
    ("/shop", "/shopping", false),
    ("/shop", "/Shop/hats", false),
    ("/shop", "/shop%2Fhats", false),
    ("/shop", "/", false),
    ("/shop", "https://blog.example.com/shop", false),
    ("/", "/shop", true),
    ("/", "https://blog.example.com/", false),
    ("https://blog.example.com/", "https://blog.example.com/post", true),
    ("https://blog.example.com/", "https://blog.example.com.example.com/", false),
    ("https://blog.example.com/", "/post", false),
  ] {
    for below in [false, true] {
      for step in [
        Step { page, below },
        Step { page, below, also: ["/x"] },
        Step { page: "/x", below, also: [page, "/y"] },
        Step { page: "/x", below, also: ["/y", "/z", "/zz", page] },
      ] {
        expect step.matches(page)
        expect step.matches(seen) == (below and is_beneath)
      }
    }
  }
}

fn reached(pages: [Str], seen: [(Str, Int)]) -> Int {
  views = seen.map(((page, minute)) => TimedView { page, at: Moment.epoch() + 1m * minute })
  steps_reached(pages.map(page => Step { page }), views)
}

test "steps are reached in order of time, whatever comes between" {
  expect reached(["/a", "/b"], [("/b", 3), ("/x", 2), ("/a", 1)]) == 2
  expect reached(["/a", "/b"], [("/a", 2), ("/b", 1)]) == 1
  expect reached(["/a", "/b"], [("/a", 3), ("/a", 1), ("/a", 4), ("/b", 2)]) == 2
  expect reached(["/a", "/b", "/c"], [("/a", 1), ("/c", 2)]) == 1
  expect reached(["/a", "/b"], [("/b", 1)]) == 0
}

test "a tie counts in the order that helps, and one view may serve several steps" {
  expect reached(["/a", "/b", "/a"], [("/b", 1), ("/a", 1)]) == 3
  expect reached(["/a", "/b", "/a"], [("/a", 1), ("/b", 2)]) == 2
  expect reached(["/a", "/a"], [("/a", 1)]) == 2
}
