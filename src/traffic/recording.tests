test "a day takes views until it closes, and a refused one leaves no row" {
  var traffic = Traffic()
  expect traffic.record("s", [arrival(1)], closing_time) == [:day_closed]
  expect traffic.days.size() == 0 and traffic.trails.size() == 0
  expect traffic.record("s", [arrival(1)], closing_time - 1ms) == [none]
}

test "quotas count across batches, for each site" {
  var traffic = Traffic()
  quotas = Quotas { views_per_day: 3, views_per_visitor: 2 }
  expect traffic.record("s", [arrival(1)], noon, quotas) == [none]
  expect traffic.record("s", [arrival(1), arrival(1), arrival(2), arrival(3)], noon, quotas)
    == [none, :visitor_full, none, :day_full]
  expect traffic.record("t", [arrival(1)], noon, quotas) == [none]
}

test "a view that's over its visitor's quota uses none of the day's bytes" {
  var traffic = Traffic()
  quotas = Quotas { views_per_visitor: 1, bytes_per_day: 18 }
  expect traffic.record("s", [arrival(1), arrival(1), arrival(2), arrival(2)], noon, quotas)
    == [none, :visitor_full, none, :day_full]
}

test "a day that has begun to close takes no view, even if the clock goes back" {
  var traffic = Traffic()
  _ = traffic.record("s", [arrival(1), arrival(2)], noon)
  traffic.close_some(("s", date), step_size: 1)
  expect traffic.trails.size() == 1
  expect traffic.record("s", [arrival(2)], noon) == [:day_closed]
}
