import ../rule_checks { broken_rule, make_change }

fn Traffic.sizes(self) -> List<Int> {
  [@days.size(), @trails.size(), @totals.size(), @goals.size(), @funnels.size(), @long_pages.size()]
}

test "purging removes all of a site's rows, and no other site's" (drawn: List<Drawn>) {
  var traffic = Traffic()
  for site_id in ["s", "s2"] {
    traffic.add_goal((site_id, "any"), any_page("{site_id}'s goal"))
    _ = traffic.record(site_id, [arrival(1)] + drawn.map(each => each.arrival()), noon)
    traffic.close_some((site_id, date), step_size: 1)
  }

  sizes = traffic.sizes()
  answers = all_answers(traffic)
  traffic.discard("s2", noon)
  while traffic.discarded.all().keys() is [id, ..] {
    make_change(edit traffic, noon, after => after.purge_some(id, step_size: 2))
  }

  expect traffic.sizes().map(size => size * 2) == sizes
  expect all_answers(traffic) == answers
}

test "a step of purging ends once it has removed 200 views" {
  var traffic = Traffic()
  for visitor in 0..5 {
    _ = traffic.record("s", List.filled(150, arrival(u64(visitor))), noon)
  }

  traffic.discard("s", noon)
  for trails_left in [5, 3, 1, 0] {
    traffic.purge_some("s")
    expect traffic.trails.size() == trails_left
  }
}

test "a deleted site's day may take a step of closing before it's purged" {
  var traffic = Traffic()
  _ = traffic.record("s", List.filled(4, arrival(1)), noon)
  traffic.discard("s", noon)
  step_size = each(1, 4)
  expect broken_rule(traffic, closing_time, after => after.close_some(("s", date), step_size)) == ""
}
