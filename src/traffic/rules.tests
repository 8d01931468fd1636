// These tests break each rule on days, trails, totals and goals on purpose. The routes never do, so
// nothing else would notice if one were weakened or removed.
import ../goal { Step }
import ../rule_checks { broken_rule, broken_state_rule }
import ../site { sample_site }
import ../state { State }
import ../visits { Part }

// The site "s" has had one view, by visitor 1.
fn one_view() -> Traffic {
  var traffic = Traffic()
  _ = traffic.record("s", [arrival(1)], noon)
  traffic
}

// The site "s" has had one view each by visitors 1 and 2, and the first has moved into its totals.
fn half_closed(has_goal: Bool = false) -> Traffic {
  var traffic = Traffic()
  if has_goal { traffic.add_goal(("s", "any"), any_page("g")) }
  _ = traffic.record("s", [arrival(1), arrival(2)], noon)
  traffic.close_some(("s", date), step_size: 1)
  traffic
}

fn Traffic.edit_day(edit self, make_edit: fn(edit Day)) {
  expect @days.update(("s", date), make_edit)
}

test "the rules refuse a view for a closed day, and one that's lost or in no visit" {
  expect broken_rule(one_view(), noon, traffic => _ = traffic.record("s", [arrival(2)], noon)) == ""
  expect broken_rule(
    one_view(),
    closing_time,
    traffic => _ = traffic.record("s", [arrival(2)], noon),
  ).contains("while it's open")
  expect broken_rule(one_view(), noon, traffic => traffic = Traffic()).contains("never loses")
  expect broken_rule(one_view(), noon, traffic => traffic.trails.remove(("s", date, 1)))
    .contains("its visits")
  expect broken_rule(
    one_view(),
    noon,
    traffic => _ = traffic.days.update(("s", date), day => day.views += 1),
  ).contains("its visits")
}

test "the rules refuse to reopen a day, or to move its closing time" {
  before = State { traffic: half_closed() }
  shift = each(-1ms, 1ms)
  expect broken_state_rule(before, "", noon, after => {
    after.traffic.edit_day(day => day.closes_at += shift)
  }).contains("never moves")

  expect broken_state_rule(before, "", noon, after => {
    after.traffic.edit_day(day => day.closing_steps = 0)
  }).contains("never reopens")

  expect broken_state_rule(before, "", noon, after => after.traffic.edit_day(day => day.views += 1))
    .contains("never reopens")
  expect broken_state_rule(before, "", noon, after => {
    after.traffic.edit_day(day => day.closing_steps += 1)
  }) == ""
}

test "the rules refuse to close a day early, but let it finish if the clock goes back" {
  expect broken_rule(one_view(), closing_time - 1ms, traffic => traffic.close_some(("s", date)))
    .contains("before its time")
  expect broken_rule(one_view(), noon, traffic => {
    traffic.close_some(("s", date))
    traffic.edit_day(day => day.closing_steps = 0)
  }).contains("before its time")

  expect broken_rule(half_closed(), noon, traffic => traffic.close_some(("s", date))) == ""
}

test "the rules refuse to keep a visitor's hash once their views are in the totals" {
  expect broken_rule(one_view(), closing_time, traffic => {
    traffic.close_some(("s", date))
    traffic.trails.put(("s", date, 1), Trail())
  }).contains("only when it gains views")
}

test "the rules refuse to edit a closed day's trail, or to give it to another visitor" {
  visitor: u64 = each(2, 3)
  var trail = Trail()
  trail.add(View { ..arrival(2).view, page: "/other" })
  expect broken_rule(half_closed(), closing_time, traffic => {
    traffic.trails.remove(("s", date, 2))
    traffic.trails.put(("s", date, visitor), trail)
  }).contains(if visitor == 2 { "only when it gains views" } else { "totals change only" })
}

test "the rules refuse a closing that loses its place in a trail" {
  var traffic = Traffic()
  _ = traffic.record("s", List.filled(4, arrival(1)) + List.filled(4, arrival(2)), noon)
  traffic.close_some(("s", date), step_size: 2)
  right = Partway { visitor: 1, views: 3 }
  partway: Partway? = each(
    right,
    none,
    Partway { visitor: each(2, 3), views: each(1, 3) },
    Partway { visitor: 1, views: each(1, 2, 4, 5) },
  )

  rule = broken_rule(traffic, closing_time, after => {
    after.close_some(("s", date), step_size: 1)
    after.edit_day(day => day.partway = partway)
  })

  expect rule.is_empty() == (partway == right)
}

test "the rules refuse totals that don't come from the day's trails" {
  expect broken_rule(one_view(), closing_time, traffic => traffic.close_some(("s", date))) == ""
  for key in [("s", date, "whole_day", "", "", ""), ("s", date, "page", "/", "", "")] {
    expect broken_rule(one_view(), closing_time, traffic => {
      var tally = Tally()
      tally.count(2, :bounce)
      traffic.totals.put(key, tally)
    }).contains("totals change only")
  }

  expect broken_rule(one_view(), closing_time, traffic => {
    traffic.close_some(("s", date))
    traffic.totals.remove(("s", date, "whole_day", "", "", ""))
  }).contains("totals change only")
}

fn tally_of(views: [(u64, Part)]) -> Tally {
  var tally = Tally()
  for (visitor, part) in views { tally.count(visitor, part) }
  tally
}

test "the rules refuse a closing that gets any total's visits, bounces or visitors wrong" {
  key: StoredKey = each(
    ("s", date, "whole_day", "", "", ""),
    ("s", date, "page", "/", "", ""),
    ("s", date, "source", "", "(direct)", "direct"),
    ("s", date, "page_and_source", "/", "(direct)", "direct"),
  )

  right = tally_of([(1, :bounce), (2, :bounce)])
  for total in [
    some(right),
    tally_of([(1, :bounce), (2, :entry)]),
    tally_of([(1, :bounce), (2, :later)]),
    tally_of([(1, :bounce), (1 << 60, :bounce)]),
    tally_of([(2, :bounce), (2, :bounce)]),
    tally_of([(1, :bounce)]),
    none,
  ] {
    rule = broken_rule(half_closed(), closing_time, traffic => {
      traffic.close_some(("s", date))
      if total is some(tally) { traffic.totals.put(key, tally) } else { traffic.totals.remove(key) }
    })

    expect if total == right { rule == "" } else { rule.contains("totals change only") }
  }
}

test "the rules refuse a closing that adds a total for a page that nobody saw" {
  expect broken_rule(one_view(), closing_time, traffic => {
    traffic.close_some(("s", date))
    traffic.totals.put(("s", date, "page", "/other", "", ""), tally_of([(1, :bounce)]))
  }).contains("totals change only")
}

test "the rules refuse to change or lose an alias's page, or to save a total under a long one" {
  page = long_page(0)
  key: AliasKey = ("s", date, alias_of(page))
  var open = Traffic()
  _ = open.record("s", [arrival_at(page, 1)], noon)
  var closed = copy open
  closed.close_some(("s", date))
  expect broken_rule(closed, noon, after => after.long_pages.put(key, long_page(1)))
    .contains("its own page")
  expect broken_rule(closed, noon, after => after.long_pages.remove(key)).contains("its own page")
  expect broken_rule(open, closing_time, after => {
    after.close_some(("s", date))
    after.spell_out_totals()
  }).contains("totals change only")
}

test "the rules refuse a goal that starts on a day that has begun to close, or has old views" {
  var traffic = half_closed()
  if each(false, true) {
    traffic.edit_day(day => day = Day { views: 1, closes_at: closing_time })
  }

  expect broken_rule(traffic, noon, after => after.add_goal(("s", "any"), any_page("g")))
    .contains("starts after")
  next_day = Goal { ..any_page("g"), first_date: Date.from_day_number(1) }
  expect broken_rule(traffic, noon, after => after.add_goal(("s", "any"), next_day)) == ""
}

test "the rules refuse to keep a deleted goal's funnels, or to discard a live one's" {
  (traffic, discarded) = (half_closed(has_goal: true), Discarded { next_step_at: noon })
  expect broken_rule(traffic, noon, after => _ = after.delete_goal(("s", "any"), noon)) == ""
  expect broken_rule(traffic, noon, after => after.goals.remove(("s", "any")))
    .contains("is discarded")
  for id in ["g", "s"] {
    expect broken_rule(traffic, noon, after => after.discarded.insert(id, discarded))
      .contains("is discarded")
  }
}

test "the rules refuse to change anything of a goal but its steps' other pages" {
  goal = any_page("g")
  var before = State {}
  before.sites.put("s", sample_site(owner: "ann"))
  before.traffic.add_goal(("s", "any"), goal)
  step = goal.steps[0]
  (edited, broken) = each(
    (Goal { ..goal, steps: [Step { ..step, also: ["/moved"] }] }, ""),
    (Goal { ..goal, id: "h" }, "is discarded"),
    (Goal { ..goal, steps: [Step { ..step, page: "/moved" }] }, "changes only in"),
    (Goal { ..goal, steps: [Step { ..step, below: false }] }, "changes only in"),
    (Goal { ..goal, steps: [step, step] }, "changes only in"),
    (Goal { ..goal, first_date: Date.from_day_number(1) }, "changes only in"),
  )

  rule =
    broken_state_rule(before, "ann", noon, after => after.traffic.goals.put(("s", "any"), edited))
  expect if broken == "" { rule == "" } else { rule.contains(broken) }
}

test "the rules refuse a change to a step that reaches a closed day, or misses an open one" {
  var waiting = Traffic()
  waiting.add_goal(("s", "any"), any_page("g"))
  _ = waiting.record("s", [arrival(1)], noon)
  for (traffic, now, is_open) in [
    (copy waiting, closing_time - 1ms, true),
    (copy waiting, closing_time, false),
    (half_closed(has_goal: true), noon, false),
  ] {
    expect broken_rule(traffic, now, after => _ = after.set_also(("s", "any"), 0, ["/a"], now))
      == ""
    wrong: List<Date> = if is_open { [date] } else { [] }
    expect broken_rule(traffic, now, after => {
      expect after.goals.update(("s", "any"), goal => goal = goal.with_also(0, ["/a"], wrong))
    }).contains("every open day, and no closed one")
  }
}

fn conversions_by(visitors: [u64]) -> Funnel {
  var funnel = Funnel(any_page("g").steps)
  for visitor in visitors { funnel.count(visitor, 1) }
  funnel
}

test "the rules refuse a closing that gets any funnel's visits or converters wrong" {
  total = each(Detail.all).key("s", date, "/", arrival(1).view.source)
  key: FunnelKey = ("g", date, digest_of(stored_key(total, total.page)))
  right = conversions_by([1, 2])
  for stored in [
    some(right),
    conversions_by([1]),
    conversions_by([1, 1 << 60]),
    conversions_by([1, 2, 2]),
    none,
  ] {
    rule = broken_rule(half_closed(has_goal: true), closing_time, traffic => {
      traffic.close_some(("s", date))
      if stored is some(funnel) {
        traffic.funnels.put(key, funnel)
      } else {
        traffic.funnels.remove(key)
      }
    })

    expect if stored == right { rule == "" } else { rule.contains("funnels change only") }
  }
}
