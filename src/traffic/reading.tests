test "a walk gives each of a day's trails once and in order, whatever their sizes" (
  sizes: List<u16>,
) {
  var traffic = Traffic()
  for visitor, size in sizes.first_items(20) {
    views = List.filled(1 + size % 450, arrival(u64(visitor)))
    for site_id in ["r", "s", "s2"] {
      _ = traffic.record(site_id, views[..if site_id == "s" { views.size } else { 1 }], noon)
    }
  }

  var found = List<Int>()
  traffic.each_trail("s", date, (_, views) => found.push(views.size))
  expect found == sizes.first_items(20).map(size => 1 + Int(size) % 450)
}
