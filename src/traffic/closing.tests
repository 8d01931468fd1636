import ../rule_checks { make_change }

test "a day's closing goes through its stages in order" {
  var traffic = Traffic()
  _ = traffic.record("s", [arrival(1), arrival(2)], noon)
  for stage in Stage.all {
    expect traffic.days.get(("s", date))?.stage() == stage
    traffic.close_some(("s", date), step_size: 1)
  }
}

test "neither the order of views nor any step of closing changes a report" (drawn: List<Drawn>) {
  arrivals = drawn.map(each => each.arrival())
  var traffic = Traffic(), backward = Traffic()
  expect traffic.record("s", arrivals, noon).all(outcome => outcome is none)
  for one in reverse arrivals { _ = backward.record("s", [one], noon) }
  _ = backward.record("s2", arrivals, noon)
  answers = all_answers(traffic)
  expect all_answers(backward) == answers

  while traffic.days.all_by(it => it.closing.index).limit(1).keys() is [due] {
    make_change(edit traffic, noon + 999h, after => after.close_some(due, step_size: 1))
    expect all_answers(traffic) == answers
  }

  // Once nothing is due, no visitor is left.
  expect traffic.trails.size() == 0
  expect traffic.days.all().values().all(day => day.in_totals == day.views)
}

test "with 20 goals, a step of closing ends once it has 600 rows, and one of purging at 200" {
  var traffic = Traffic()
  for n in 0..20 { traffic.add_goal(("s", "{n}"), any_page("g{n}")) }
  for n in 0..150 {
    _ = traffic.record(
      "s",
      [Arrival { ..arrival(u64(n)), view: View { ..arrival(0).view, page: "/{n}" } }],
      noon,
    )
  }

  while traffic.trails.size() > 0 {
    before = traffic.totals.size() + traffic.funnels.size()
    traffic.close_some(("s", date))

    // The last visit adds two rows for its page, and two for each goal.
    expect traffic.totals.size() + traffic.funnels.size() - before < 600 + 42
  }

  expect traffic.funnels.size() == 20 * 302 and traffic.delete_goal(("s", "1"), noon)
  traffic.purge_some("g1")
  expect traffic.funnels.size() == 20 * 302 - 200
  while traffic.discarded.has("g1") { traffic.purge_some("g1") }
  expect traffic.funnels.size() == 19 * 302 and traffic.funnels.count_under("g1") == 0
}

type VisitCount = Int where 1 <= it <= 46
type GoalCount = Int where 0 <= it <= 20

test "a step of closing is small, however much one visitor did" (
  visits: VisitCount,
  goals: GoalCount,
) {
  set_time_limit(120s)
  var traffic = Traffic()
  for n in 0..goals { traffic.add_goal(("s", "{n}"), any_page("g{n}")) }
  arrivals = List.filled_by(400, n => {
    source = Source { channel: :campaign, name: "{n}" }
    view = View { at: Moment.epoch() + 31m * (n % visits), page: "/{n}", source }
    Arrival { ..arrival(1), view }
  })

  _ = traffic.record("s", arrivals, noon)
  while traffic.trails.size() > 0 {
    before = traffic.totals.size() + traffic.funnels.size()
    traffic.close_some(("s", date))

    // The last view adds up to four totals, and as many funnels for each goal.
    expect traffic.totals.size() + traffic.funnels.size() - before < 600 + 84
  }
}
