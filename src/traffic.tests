import codec
import json
import ./goal { Step }
import ./report { Grouping, Question }
import ./rule_checks { broken_rule, broken_state_rule, make_change }
import ./site { sample_site }
import ./state { State }
import ./visits { Part }

const date = Date.from_day_number(0)
const noon = Moment.epoch() + 12h
const closing_time = Moment.epoch() + 48h

fn arrival(visitor: u64) -> Arrival {
  view = View { at: noon, page: "/", source: Source { channel: :direct, name: "(direct)" } }
  Arrival { date, closes_at: closing_time, visitor, view }
}

test "a day takes views until it closes, and a refused one leaves no row" {
  var traffic = Traffic()
  expect traffic.record("s", [arrival(1)], closing_time) == [:day_closed]
  expect traffic.days.size() == 0 and traffic.trails.size() == 0
  expect traffic.record("s", [arrival(1)], closing_time - 1ms) == [none]
}

test "quotas count across batches, for each site" {
  var traffic = Traffic()
  quotas = Quotas { views_per_day: 3, views_per_visitor: 2 }
  expect traffic.record("s", [arrival(1)], noon, quotas) == [none]
  expect traffic.record("s", [arrival(1), arrival(1), arrival(2), arrival(3)], noon, quotas)
    == [none, :visitor_full, none, :day_full]
  expect traffic.record("t", [arrival(1)], noon, quotas) == [none]
}

test "a view that's over its visitor's quota uses none of the day's bytes" {
  var traffic = Traffic()
  quotas = Quotas { views_per_visitor: 1, bytes_per_day: 18 }
  expect traffic.record("s", [arrival(1), arrival(1), arrival(2), arrival(2)], noon, quotas)
    == [none, :visitor_full, none, :day_full]
}

// The site "s" has had one view, by visitor 1.
fn one_view() -> Traffic {
  var traffic = Traffic()
  _ = traffic.record("s", [arrival(1)], noon)
  traffic
}

test "the rules refuse a view for a closed day, and one that's lost or in no visit" {
  expect broken_rule(one_view(), noon, traffic => _ = traffic.record("s", [arrival(2)], noon)) == ""
  expect broken_rule(
    one_view(),
    closing_time,
    traffic => _ = traffic.record("s", [arrival(2)], noon),
  ).contains("while it's open")
  expect broken_rule(one_view(), noon, traffic => traffic = Traffic()).contains("never loses")
  expect broken_rule(one_view(), noon, traffic => traffic.trails.remove(("s", date, 1)))
    .contains("its visits")
  expect broken_rule(
    one_view(),
    noon,
    traffic => _ = traffic.days.update(("s", date), day => day.views += 1),
  ).contains("its visits")
}

// The site "s" has had one view each by visitors 1 and 2, and the first has moved into its totals.
fn half_closed(has_goal: Bool = false) -> Traffic {
  var traffic = Traffic()
  if has_goal { traffic.add_goal(("s", "any"), any_page("g")) }
  _ = traffic.record("s", [arrival(1), arrival(2)], noon)
  traffic.close_some(("s", date), step_size: 1)
  traffic
}

fn Traffic.edit_day(edit self, make_edit: fn(edit Day)) {
  expect @days.update(("s", date), make_edit)
}

test "the rules refuse to reopen a day, or to move its closing time" {
  before = State { traffic: half_closed() }
  shift = each(-1ms, 1ms)
  expect broken_state_rule(before, "", noon, after => {
    after.traffic.edit_day(day => day.closes_at += shift)
  }).contains("never moves")

  expect broken_state_rule(before, "", noon, after => {
    after.traffic.edit_day(day => day.closing_steps = 0)
  }).contains("never reopens")

  expect broken_state_rule(before, "", noon, after => after.traffic.edit_day(day => day.views += 1))
    .contains("never reopens")
  expect broken_state_rule(before, "", noon, after => {
    after.traffic.edit_day(day => day.closing_steps += 1)
  }) == ""
}

test "the rules refuse to close a day early, but let it finish if the clock goes back" {
  expect broken_rule(one_view(), closing_time - 1ms, traffic => traffic.close_some(("s", date)))
    .contains("before its time")
  expect broken_rule(one_view(), noon, traffic => {
    traffic.close_some(("s", date))
    traffic.edit_day(day => day.closing_steps = 0)
  }).contains("before its time")

  expect broken_rule(half_closed(), noon, traffic => traffic.close_some(("s", date))) == ""
}

test "the rules refuse to keep a visitor's hash once their views are in the totals" {
  expect broken_rule(one_view(), closing_time, traffic => {
    traffic.close_some(("s", date))
    traffic.trails.put(("s", date, 1), Trail())
  }).contains("only when it gains views")
}

test "the rules refuse totals that don't come from the day's trails" {
  expect broken_rule(one_view(), closing_time, traffic => traffic.close_some(("s", date))) == ""
  for key in [("s", date, "whole_day", "", "", ""), ("s", date, "page", "/", "", "")] {
    expect broken_rule(one_view(), closing_time, traffic => {
      var tally = Tally()
      tally.count(2, :bounce)
      traffic.totals.put(key, tally)
    }).contains("totals change only")
  }

  expect broken_rule(one_view(), closing_time, traffic => {
    traffic.close_some(("s", date))
    traffic.totals.remove(("s", date, "whole_day", "", "", ""))
  }).contains("totals change only")
}

fn tally_of(views: [(u64, Part)]) -> Tally {
  var tally = Tally()
  for (visitor, part) in views { tally.count(visitor, part) }
  tally
}

test "the rules refuse a closing that gets any total's visits, bounces or visitors wrong" {
  key: StoredKey = each(
    ("s", date, "whole_day", "", "", ""),
    ("s", date, "page", "/", "", ""),
    ("s", date, "source", "", "(direct)", "direct"),
    ("s", date, "page_and_source", "/", "(direct)", "direct"),
  )

  right = tally_of([(1, :bounce), (2, :bounce)])
  for total in [
    some(right),
    tally_of([(1, :bounce), (2, :entry)]),
    tally_of([(1, :bounce), (2, :later)]),
    tally_of([(1, :bounce), (1 << 60, :bounce)]),
    tally_of([(2, :bounce), (2, :bounce)]),
    tally_of([(1, :bounce)]),
    none,
  ] {
    rule = broken_rule(half_closed(), closing_time, traffic => {
      traffic.close_some(("s", date))
      if total is some(tally) { traffic.totals.put(key, tally) } else { traffic.totals.remove(key) }
    })

    expect if total == right { rule == "" } else { rule.contains("totals change only") }
  }
}

test "the rules refuse a closing that adds a total for a page that nobody saw" {
  expect broken_rule(one_view(), closing_time, traffic => {
    traffic.close_some(("s", date))
    traffic.totals.put(("s", date, "page", "/other", "", ""), tally_of([(1, :bounce)]))
  }).contains("totals change only")
}

test "the rules refuse to edit a closed day's trail, or to give it to another visitor" {
  visitor: u64 = each(2, 3)
  var trail = Trail()
  trail.add(View { ..arrival(2).view, page: "/other" })
  expect broken_rule(half_closed(), closing_time, traffic => {
    traffic.trails.remove(("s", date, 2))
    traffic.trails.put(("s", date, visitor), trail)
  }).contains(if visitor == 2 { "only when it gains views" } else { "totals change only" })
}

test "the rules refuse a closing that loses its place in a trail" {
  var traffic = Traffic()
  _ = traffic.record("s", List.filled(4, arrival(1)) + List.filled(4, arrival(2)), noon)
  traffic.close_some(("s", date), step_size: 2)
  right = Partway { visitor: 1, views: 3 }
  partway: Partway? = each(
    right,
    none,
    Partway { visitor: each(2, 3), views: each(1, 3) },
    Partway { visitor: 1, views: each(1, 2, 4, 5) },
  )

  rule = broken_rule(traffic, closing_time, after => {
    after.close_some(("s", date), step_size: 1)
    after.edit_day(day => day.partway = partway)
  })

  expect rule.is_empty() == (partway == right)
}

test "a deleted site's day may take a step of closing before it's purged" {
  var traffic = Traffic()
  _ = traffic.record("s", List.filled(4, arrival(1)), noon)
  traffic.discard("s", noon)
  step_size = each(1, 4)
  expect broken_rule(traffic, closing_time, after => after.close_some(("s", date), step_size)) == ""
}

test "a day's closing goes through its stages in order" {
  var traffic = Traffic()
  _ = traffic.record("s", [arrival(1), arrival(2)], noon)
  for stage in Stage.all {
    expect traffic.days.get(("s", date))?.stage() == stage
    traffic.close_some(("s", date), step_size: 1)
  }
}

test "a day that has begun to close takes no view, even if the clock goes back" {
  var traffic = Traffic()
  _ = traffic.record("s", [arrival(1), arrival(2)], noon)
  traffic.close_some(("s", date), step_size: 1)
  expect traffic.trails.size() == 1
  expect traffic.record("s", [arrival(2)], noon) == [:day_closed]
}

fn long_page(n: Int) -> Text { "/".pad_end(300, 'a') + "{n}" }

fn arrival_at(page: Str, visitor: u64) -> Arrival {
  Arrival { ..arrival(visitor), view: View { ..arrival(visitor).view, page } }
}

type Few = Int where 0 <= it <= 2
type Slot = Int where 0 <= it <= 9
data Drawn { day: Few, slot: Slot, visitor: Few, page: Few, is_search: Bool, name: Few }

fn Drawn.arrival(self) -> Arrival {
  at = noon + 24h * @day + 15m * @slot
  source = Source { channel: if @is_search { :search } else { :social }, name: "n{@name}" }
  view = View { at, page: if @page == 2 { "/2" } else { long_page(@page) }, source }
  Arrival { date: time.date(at), closes_at: at + 99h, visitor: u64(@visitor) << 60, view }
}

// Every grouping with every mix of filters, and the rows that each gives.
fn all_answers(traffic: Traffic) -> List<Text> {
  var answers = List<Text>()
  for by in Grouping.all {
    for filters in 0..8 {
      var question = Question { from: date, to: Date.from_day_number(1), by }
      if (filters & 1) != 0 { question.page = long_page(0) }
      if (filters & 2) != 0 { question.source = "n0" }
      if (filters & 4) != 0 { question.channel = :search }
      answers.push(json.encode(report.answer(traffic, "s", question, offset: 0, limit: 99)))
    }
  }

  answers
}

test "neither the order of views nor any step of closing changes a report" (drawn: List<Drawn>) {
  arrivals = drawn.map(each => each.arrival())
  var traffic = Traffic(), backward = Traffic()
  expect traffic.record("s", arrivals, noon).all(outcome => outcome is none)
  for one in reverse arrivals { _ = backward.record("s", [one], noon) }
  _ = backward.record("s2", arrivals, noon)
  answers = all_answers(traffic)
  expect all_answers(backward) == answers

  while traffic.days.all_by(it => it.closing.index).limit(1).keys() is [due] {
    make_change(edit traffic, noon + 999h, after => after.close_some(due, step_size: 1))
    expect all_answers(traffic) == answers
  }

  // Once nothing is due, no visitor is left.
  expect traffic.trails.size() == 0
  expect traffic.days.all().values().all(day => day.in_totals == day.views)
}

fn any_page(id: Str) -> Goal {
  Goal { id, steps: [Step { page: "/", below: true }], first_date: date }
}

fn Traffic.sizes(self) -> List<Int> {
  [@days.size(), @trails.size(), @totals.size(), @goals.size(), @funnels.size(), @long_pages.size()]
}

test "purging removes all of a site's rows, and no other site's" (drawn: List<Drawn>) {
  var traffic = Traffic()
  for site_id in ["s", "s2"] {
    traffic.add_goal((site_id, "any"), any_page("{site_id}'s goal"))
    _ = traffic.record(site_id, [arrival(1)] + drawn.map(each => each.arrival()), noon)
    traffic.close_some((site_id, date), step_size: 1)
  }

  sizes = traffic.sizes()
  answers = all_answers(traffic)
  traffic.discard("s2", noon)
  while traffic.discarded.all().keys() is [id, ..] {
    make_change(edit traffic, noon, after => after.purge_some(id, step_size: 2))
  }

  expect traffic.sizes().map(size => size * 2) == sizes
  expect all_answers(traffic) == answers
}

test "a walk gives each of a day's trails once and in order, whatever their sizes" (
  sizes: List<u16>,
) {
  var traffic = Traffic()
  for visitor, size in sizes.first_items(20) {
    views = List.filled(1 + size % 450, arrival(u64(visitor)))
    for site_id in ["r", "s", "s2"] {
      _ = traffic.record(site_id, views[..if site_id == "s" { views.size } else { 1 }], noon)
    }
  }

  var found = List<Int>()
  traffic.each_trail("s", date, (_, views) => found.push(views.size))
  expect found == sizes.first_items(20).map(size => 1 + Int(size) % 450)
}

test "a step of purging ends once it has removed 200 views" {
  var traffic = Traffic()
  for visitor in 0..5 {
    _ = traffic.record("s", List.filled(150, arrival(u64(visitor))), noon)
  }

  traffic.discard("s", noon)
  for trails_left in [5, 3, 1, 0] {
    traffic.purge_some("s")
    expect traffic.trails.size() == trails_left
  }
}

test "the rules refuse a goal that starts on a day that has begun to close, or has old views" {
  var traffic = half_closed()
  if each(false, true) {
    traffic.edit_day(day => day = Day { views: 1, closes_at: closing_time })
  }

  expect broken_rule(traffic, noon, after => after.add_goal(("s", "any"), any_page("g")))
    .contains("starts after")
  next_day = Goal { ..any_page("g"), first_date: Date.from_day_number(1) }
  expect broken_rule(traffic, noon, after => after.add_goal(("s", "any"), next_day)) == ""
}

test "the rules refuse to keep a deleted goal's funnels, or to discard a live one's" {
  (traffic, discarded) = (half_closed(has_goal: true), Discarded { next_step_at: noon })
  expect broken_rule(traffic, noon, after => _ = after.delete_goal(("s", "any"), noon)) == ""
  expect broken_rule(traffic, noon, after => after.goals.remove(("s", "any")))
    .contains("is discarded")
  for id in ["g", "s"] {
    expect broken_rule(traffic, noon, after => after.discarded.insert(id, discarded))
      .contains("is discarded")
  }
}

test "the rules refuse to change anything of a goal but its steps' other pages" {
  goal = any_page("g")
  var before = State {}
  before.sites.put("s", sample_site(owner: "ann"))
  before.traffic.add_goal(("s", "any"), goal)
  step = goal.steps[0]
  (edited, broken) = each(
    (Goal { ..goal, steps: [Step { ..step, also: ["/moved"] }] }, ""),
    (Goal { ..goal, id: "h" }, "is discarded"),
    (Goal { ..goal, steps: [Step { ..step, page: "/moved" }] }, "changes only in"),
    (Goal { ..goal, steps: [Step { ..step, below: false }] }, "changes only in"),
    (Goal { ..goal, steps: [step, step] }, "changes only in"),
    (Goal { ..goal, first_date: Date.from_day_number(1) }, "changes only in"),
  )

  rule =
    broken_state_rule(before, "ann", noon, after => after.traffic.goals.put(("s", "any"), edited))
  expect if broken == "" { rule == "" } else { rule.contains(broken) }
}

test "the rules refuse a change to a step that reaches a closed day, or misses an open one" {
  var waiting = Traffic()
  waiting.add_goal(("s", "any"), any_page("g"))
  _ = waiting.record("s", [arrival(1)], noon)
  for (traffic, now, is_open) in [
    (copy waiting, closing_time - 1ms, true),
    (copy waiting, closing_time, false),
    (half_closed(has_goal: true), noon, false),
  ] {
    expect broken_rule(traffic, now, after => _ = after.set_also(("s", "any"), 0, ["/a"], now))
      == ""
    wrong: List<Date> = if is_open { [date] } else { [] }
    expect broken_rule(traffic, now, after => {
      expect after.goals.update(("s", "any"), goal => goal = goal.with_also(0, ["/a"], wrong))
    }).contains("every open day, and no closed one")
  }
}

fn Traffic.conversions_on(self, day: Date) -> Int? {
  question = Question { from: day, to: day, goal: @goals.get(("s", "any")) }
  report.answer(self, "s", question, offset: 0, limit: 1).total.of_goal.value.conversions
}

test "each closed day keeps the list that it closed with, through later changes and its closing" {
  var traffic = Traffic()
  traffic.add_goal(("s", "any"), Goal { ..any_page("g"), steps: [Step { page: "/thanks" }] })
  dates = [0, 1, 2].map(n => Date.from_day_number(n))
  for n, day in dates {
    closes_at = closing_time + 24h * n
    arrivals = [1, 2, 3].map(visitor => Arrival { ..arrival(u64(visitor)), date: day, closes_at })
    _ = traffic.record("s", arrivals, noon)
  }

  // The first day is a third done, and the second closes without being begun.
  traffic.close_some(("s", date), step_size: 1)
  _ = traffic.set_also(("s", "any"), 0, ["/"], closing_time)
  expect dates.map(day => traffic.conversions_on(day)) == [0, 3, 3]
  _ = traffic.set_also(("s", "any"), 0, [], closing_time + 24h)
  expect dates.map(day => traffic.conversions_on(day)) == [0, 3, 0]
  for day in dates[..2] { traffic.close_some(("s", day)) }
  expect dates.map(day => traffic.conversions_on(day)) == [0, 3, 0]

  // Days that have finished closing need no steps kept for them.
  expect traffic.set_also(("s", "any"), 0, ["/"], closing_time + 24h).closed_with.is_empty()
  expect dates.map(day => traffic.conversions_on(day)) == [0, 3, 3]
}

fn conversions_by(visitors: [u64]) -> Funnel {
  var funnel = Funnel(any_page("g").steps)
  for visitor in visitors { funnel.count(visitor, 1) }
  funnel
}

test "the rules refuse a closing that gets any funnel's visits or converters wrong" {
  total = each(Detail.all).key("s", date, "/", arrival(1).view.source)
  key: FunnelKey = ("g", date, digest_of(stored_key(total, total.page)))
  right = conversions_by([1, 2])
  for stored in [
    some(right),
    conversions_by([1]),
    conversions_by([1, 1 << 60]),
    conversions_by([1, 2, 2]),
    none,
  ] {
    rule = broken_rule(half_closed(has_goal: true), closing_time, traffic => {
      traffic.close_some(("s", date))
      if stored is some(funnel) {
        traffic.funnels.put(key, funnel)
      } else {
        traffic.funnels.remove(key)
      }
    })

    expect if stored == right { rule == "" } else { rule.contains("funnels change only") }
  }
}

test "with 20 goals, a step of closing ends once it has 600 rows, and one of purging at 200" {
  var traffic = Traffic()
  for n in 0..20 { traffic.add_goal(("s", "{n}"), any_page("g{n}")) }
  for n in 0..150 {
    _ = traffic.record(
      "s",
      [Arrival { ..arrival(u64(n)), view: View { ..arrival(0).view, page: "/{n}" } }],
      noon,
    )
  }

  while traffic.trails.size() > 0 {
    before = traffic.totals.size() + traffic.funnels.size()
    traffic.close_some(("s", date))

    // The last visit adds two rows for its page, and two for each goal.
    expect traffic.totals.size() + traffic.funnels.size() - before < 600 + 42
  }

  expect traffic.funnels.size() == 20 * 302 and traffic.delete_goal(("s", "1"), noon)
  traffic.purge_some("g1")
  expect traffic.funnels.size() == 20 * 302 - 200
  while traffic.discarded.has("g1") { traffic.purge_some("g1") }
  expect traffic.funnels.size() == 19 * 302 and traffic.funnels.count_under("g1") == 0
}

type VisitCount = Int where 1 <= it <= 46
type GoalCount = Int where 0 <= it <= 20

test "a step of closing is small, however much one visitor did" (
  visits: VisitCount,
  goals: GoalCount,
) {
  set_time_limit(120s)
  var traffic = Traffic()
  for n in 0..goals { traffic.add_goal(("s", "{n}"), any_page("g{n}")) }
  arrivals = List.filled_by(400, n => {
    source = Source { channel: :campaign, name: "{n}" }
    view = View { at: Moment.epoch() + 31m * (n % visits), page: "/{n}", source }
    Arrival { ..arrival(1), view }
  })

  _ = traffic.record("s", arrivals, noon)
  while traffic.trails.size() > 0 {
    before = traffic.totals.size() + traffic.funnels.size()
    traffic.close_some(("s", date))

    // The last view adds up to four totals, and as many funnels for each goal.
    expect traffic.totals.size() + traffic.funnels.size() - before < 600 + 84
  }
}

// The store reads a file's index whole, and that has a key for every few KB of rows.
test "no total is saved under a long key, whatever its page and source" (
  page_size: u16,
  tag: Text,
) {
  page = "/".pad_end(each(page_size % 2_049, 2_048), 'a')
  source = Source { channel: :campaign, name: tag.pad_end(253, 't').first_bytes(253) }
  var traffic = Traffic()
  _ = traffic.record("s", [Arrival { ..arrival(1), view: View { at: noon, page, source } }], noon)
  traffic.close_some(("s", date))
  keys = traffic.totals.all().keys()
  expect keys.size == 4 and keys.all(((_, _, _, alias, name, _)) => alias.size + name.size <= 512)
}

test "a page is found by the alias that it was saved under" {
  expect alias_of("/".pad_end(256, 'a')) == "/".pad_end(256, 'a')
  expect alias_of("/".pad_end(257, 'a'))
    == "#c3f7e0325bf5e1c10bbeafaa2f6fa860a3aac481cf028a857a61f577c7e2d681"
}

test "the rules refuse to change or lose an alias's page, or to save a total under a long one" {
  page = long_page(0)
  key: AliasKey = ("s", date, alias_of(page))
  var open = Traffic()
  _ = open.record("s", [arrival_at(page, 1)], noon)
  var closed = copy open
  closed.close_some(("s", date))
  expect broken_rule(closed, noon, after => after.long_pages.put(key, long_page(1)))
    .contains("its own page")
  expect broken_rule(closed, noon, after => after.long_pages.remove(key)).contains("its own page")
  expect broken_rule(open, closing_time, after => {
    after.close_some(("s", date))
    after.spell_out_totals()
  }).contains("totals change only")
}

// Saves the totals and the funnels of the goal "g" as they were before there were aliases.
fn Traffic.spell_out_totals(edit self) {
  for (key, tally) in @totals.all().to_list() {
    var whole = copy key
    whole.3 = @long_page_of(key) else continue
    @totals.remove(key)
    @totals.put(whole, tally)
    funnel = @funnels.get(("g", date, digest_of(key))) else continue
    @funnels.remove(("g", date, digest_of(key)))
    @funnels.put(("g", date, digest_of(whole)), funnel)
  }
}

test "a day that began to close before there were aliases keeps its figures as it finishes" {
  var traffic = Traffic()
  traffic.add_goal(("s", "any"), any_page("g"))
  _ = traffic.record("s", [1, 2, 3].map(n => arrival_at(long_page(0), u64(n) << 60)), noon)
  page: Text? = each(none, long_page(0))
  question = Question { from: date, to: date, page, by: :page, goal: any_page("g") }
  answer = json.encode(report.answer(traffic, "s", question, offset: 0, limit: 9))
  traffic.close_some(("s", date), step_size: 1)
  traffic.spell_out_totals()
  make_change(edit traffic, closing_time, after => after.close_some(("s", date)))
  expect json.encode(report.answer(traffic, "s", question, offset: 0, limit: 9)) == answer
}

test "a funnel is found by the digest that it was saved under" {
  expect codec.hex(digest_of(("s", date, "page_and_source", "/shop", "hacker news", "social")))
    == "60fb430231cf2797a819c16799538df8d381a87708402db9c39a4fe031324be9"
}
