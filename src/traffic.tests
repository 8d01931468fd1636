import ./source { Source }

const date = Date.from_day_number(0)
const noon = Moment.epoch() + 12h
const closing_time = Moment.epoch() + 48h

fn arrival(visitor: u64) -> Arrival {
  view = View { at: noon, page: "/", source: Source { channel: :direct, name: "(direct)" } }
  Arrival { date, closes_at: closing_time, visitor, view }
}

test "a day takes views until it closes, and a refused one leaves no row" {
  var traffic = Traffic()
  expect traffic.record("s", [arrival(1)], closing_time) == [:day_closed]
  expect traffic.days.size() == 0 and traffic.trails.size() == 0
  expect traffic.record("s", [arrival(1)], closing_time - 1ms) == [none]
}

test "quotas count across batches, for each site" {
  var traffic = Traffic()
  quotas = Quotas { views_per_day: 3, views_per_visitor: 2 }
  expect traffic.record("s", [arrival(1)], noon, quotas) == [none]
  expect traffic.record("s", [arrival(1), arrival(1), arrival(2), arrival(3)], noon, quotas)
    == [none, :visitor_full, none, :day_full]
  expect traffic.record("t", [arrival(1)], noon, quotas) == [none]
}

// Returns the rule that this edit breaks, or "", when the site "s" has one view by visitor 1.
fn broken_rule(now: Moment, make_edit: fn(edit Traffic)) -> Text {
  var before = Traffic()
  _ = before.record("s", [arrival(1)], noon)
  var after = copy before, tx = saved_state.fake_tx("", now)
  make_edit(edit after)
  after.guard_rules(before, edit tx)
  tx.broken_rule.map(rule => "{rule.text()}") else ""
}

test "the rules refuse a view for a closed day, and one that's lost or in no visit" {
  expect broken_rule(noon, traffic => _ = traffic.record("s", [arrival(2)], noon)) == ""
  expect broken_rule(closing_time, traffic => _ = traffic.record("s", [arrival(2)], noon))
    .contains("while it's open")
  expect broken_rule(noon, traffic => traffic = Traffic()).contains("never loses")
  expect broken_rule(noon, traffic => traffic.trails.remove(("s", date, 1))).contains("its visits")
  expect broken_rule(noon, traffic => _ = traffic.days.update(("s", date), day => day.views += 1))
    .contains("its visits")
}
