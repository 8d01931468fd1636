// Compares what's accepted and reported with a plain list of views. The model is written from
// README.md and NOTES.md, and calls none of the code that it checks.
import time
import ./intake { Refusal, SentView }
import ./report_lines { row_lines, total_line }
import ./rule_checks { make_change }
import ./site { sample_site }

// The model counts minutes from a midnight in the sites' time zone, which is 5:30 ahead of UTC.
const minutes_per_day = 1_440
const first_day = 20_000
const model_site = sample_site(time_zone: "Asia/Kolkata", visitor_key: [7; 16])

fn moment_at(minute: Int) -> Moment { Moment.epoch() + 24h * first_day - 330m + 1m * minute }
fn date_at(day: Int) -> Date { Date.from_day_number(first_day + day) }

// These are in the order that wins a tie for a visit's entry.
table Origin | query: Str           | referrer: Str        | channel: Str | source: Str {
  tagged     | "?utm_source=Google" | ""                   | "campaign"   | "google"
  google     | ""                   | "https://google.de/" | "search"     | "google"
  direct     | ""                   | ""                   | "direct"     | "(direct)"
}

type SiteId = a | ab
type Few = Int where 0 <= it <= 2
type Quarter = Int where -4 <= it <= 4

// A view within an hour of the last midnight, or the one before.
data Drawn { visitor: Few, page: Few, origin: Origin, is_late: Bool, quarter_hours: Quarter }
type Batch = List<Drawn> where it.size <= 12
type Step = post(SiteId, Batch) | wait_12_hours | close_some(Few)
type Steps = List<Step> where it.size <= 20

data Seen { site: SiteId, visitor: Int, minute: Int, page: Text, origin: Origin }

fn Seen.day(self) -> Int { @minute / minutes_per_day }

fn Drawn.seen(self, site: SiteId, now: Int) -> Seen {
  midnight = (now / minutes_per_day - Int(@is_late)) * minutes_per_day
  minute = midnight + 15 * @quarter_hours
  Seen { site, visitor: @visitor, minute, page: "/{@page}", origin: @origin }
}

fn expected_refusal(view: Seen, now: Int) -> Refusal? {
  if view.minute > now + 5 { return :in_the_future }
  if now >= (view.day() + 2) * minutes_per_day { :day_closed } else { none }
}

// A step of a goal has one of the pages, or none for any page, and may have some others.
type OtherPages = List<Few> where it.size <= 2
data Stage { page: Few?, also: OtherPages }
type Plan = List<Stage> where 1 <= it.size <= 5

// For each step, finds all the views that could serve it after some view served the one before.
fn progress_of(visit: [Seen], plan: [Stage]) -> Int {
  var serving = copy visit
  for reached, stage in plan {
    serving = visit.filter(view => {
      (stage.page.map(own => (stage.also + [own]).any(n => view.page == "/{n}")) else true)
        and serving.any(earlier => earlier.minute <= view.minute)
    })

    if serving.is_empty() { return reached }
  }

  plan.size
}

// A view, with the origin and the size of its visit, and how many steps that reached.
data Placed { view: Seen, origin: Origin, is_entry: Bool, visit_size: Int, progress: Int }

// Sorts the views, and cuts them at each new visitor, midnight and long pause.
fn place(views: [Seen], goal: ModelGoal?) -> List<Placed> {
  var visits = List<List<Seen>>()
  for view in views.sorted_by(
    view => (view.visitor, view.minute, Int(view.origin), view.page[..])
  ) {
    if visits.last()?.last() is some(last)
        and last.visitor == view.visitor
        and last.day() == view.day()
        and view.minute - last.minute <= 30 {
      visits[visits.size - 1].push(view)
    } else {
      visits.push([view])
    }
  }

  var placed = List<Placed>()
  for visit in visits {
    for i, view in visit {
      placed.push(Placed {
        view,
        origin: visit[0].origin,
        is_entry: i == 0,
        visit_size: visit.size,
        progress: goal.map(its => progress_of(visit, its.plan_on(view.day()))) else 0,
      })
    }
  }

  placed
}

fn visits_reaching(placed: [Placed], steps: Int) -> List<Placed> {
  placed.filter(one => one.is_entry and one.progress >= steps)
}

// Views, visits, bounces and visitors, and then any goal's steps and converters. So
// few visitors are estimated exactly.
fn numbers_of(placed: [Placed], plan: [Stage]) -> Text {
  (visits, bounces) = (placed.count(one => one.is_entry), placed.count(one => one.visit_size == 1))
  usual = "{placed.size} {visits} {bounces} ~{Set.of(placed.map(one => one.view.visitor)).size}"
  if plan.is_empty() { return usual }
  reached = List.filled_by(plan.size, step => visits_reaching(placed, step + 1).size)
  converters = visits_reaching(placed, plan.size).map(one => one.view.visitor)
  "{usual} {reached} ~{Set.of(converters).size}"
}

fn label_of(one: Placed, by: Grouping) -> Text {
  match by {
    :date => "{date_at(one.view.day())}"
    :page | :entry_page => one.view.page
    :source => "{one.origin.channel} {one.origin.source}"
    :channel => one.origin.channel
  }
}

// A report as lines: its total, and then its rows.
fn expected_lines(
  views: [Seen],
  question: Question,
  by: Grouping,
  goal: ModelGoal? = none,
) -> List<Text> {
  plan = goal?.plan else []
  kept = place(views, goal).filter(one => {
    question.from <= date_at(one.view.day()) <= question.to
      and (question.page else one.view.page) == one.view.page
      and (question.source else one.origin.source) == one.origin.source
      and (question.channel?.name else one.origin.channel) == one.origin.channel
  })

  var rows = List<(Int, Int, Str, Text)>()
  for label in Set.of(kept.map(one => label_of(one, by))) {
    group = kept.filter(one => label_of(one, by) == label)
    visits = group.count(one => one.is_entry)
    if by is :entry_page and visits == 0 { continue }
    weight = if by is :date { 0 } else if by is :page { group.size } else { visits }
    conversions = if by is :date or plan.is_empty() {
      0
    } else {
      visits_reaching(group, plan.size).size
    }

    // Sources that tie are in the order of their names, though a line begins with the channel.
    name = if by is :source { group[0].origin.source } else { "" }
    rows.push((-conversions, -weight, name, "{label} {numbers_of(group, plan)}"))
  }

  var lines: List<Text> = [numbers_of(kept, plan)]
  for (_, _, _, line) in rows.sorted() { lines.push(line) }
  lines
}

fn actual_lines(traffic: Traffic, site_id: Str, question: Question) -> List<Text> {
  found = json.encode(answer(traffic, site_id, question, offset: 0, limit: 99))
  [total_line(found)] + row_lines(found)
}

fn send(edit traffic: Traffic, view: Seen, now: Moment) -> Refusal? {
  sent = SentView {
    visitor: "visitor-{view.visitor}",
    url: "{view.page}{view.origin.query}",
    referrer: view.origin.referrer,
    at: moment_at(view.minute),
  }

  arrival = intake.prepare(sent, model_site, model_site.calendar(), now) catch reason {
    return reason
  }

  traffic.record(view.site.name, [arrival], now)[0]
}

data Filters { skips_days: Few, is_short: Bool, page: Bool, source: Bool, channel: Bool }

fn Filters.question(self) -> Question {
  var question = Question {
    from: date_at(@skips_days),
    to: date_at(if @is_short { 2 } else { 99 }),
  }

  if @page { question.page = "/0" }
  if @source { question.source = "google" }
  if @channel { question.channel = :search }
  question
}

test "what's accepted and reported agrees with a plain list of views" (
  steps: Steps,
  filters: Filters,
) {
  set_time_limit(120s)
  var traffic = Traffic(), views = List<Seen>(), now = 2 * minutes_per_day
  for step in steps {
    take_step(edit traffic, edit views, edit now, step)
    for asked in [filters.question(), Question { from: date_at(0), to: date_at(99) }] {
      for site in SiteId.all {
        for by in Grouping.all {
          expect actual_lines(traffic, site.name, Question { ..asked, by })
            == expected_lines(views.filter(view => view.site == site), asked, by)
        }
      }
    }
  }
}

type RowNumber = Int where 0 <= it <= 60

test "any offset and limit give those rows of the whole ranking" (
  pages: List<u8>,
  offset: RowNumber,
  limit: RowNumber,
) {
  var traffic = Traffic(), views = List<Seen>()
  for visitor, page in pages {
    views.push(Seen { site: :a, visitor, minute: 0, page: "/{page % 50}", origin: :direct })
    expect send(edit traffic, views[visitor], moment_at(0)) is none
  }

  question = Question { from: date_at(0), to: date_at(0), by: :page }
  ranked = expected_lines(views, question, :page)[1..].map(line => copy line.cut(' ').0)
  found = answer(traffic, "a", question, offset, limit)
  expect found.row_count == ranked.size
  expect found.rows.filter_map(row => copy row.label.value.page)
    == ranked[min(offset, ranked.size)..].first_items(limit)
}

fn take_step(edit traffic: Traffic, edit views: List<Seen>, edit now: Int, step: Step) {
  match step {
    :post(site, batch) => post(edit traffic, edit views, site, batch, now)
    :wait_12_hours => now += 720
    :close_some(size) => close_some(edit traffic, now, step_size: 1 + 3 * size)
  }
}

fn post(edit traffic: Traffic, edit views: List<Seen>, site: SiteId, batch: [Drawn], now: Int) {
  make_change(edit traffic, moment_at(now), after => {
    for drawn in batch {
      view = drawn.seen(site, now)
      refusal = expected_refusal(view, now)
      expect send(edit after, view, moment_at(now)) == refusal
      if refusal is none { views.push(view) }
    }
  })
}

// Takes a step for each day that's due, as the server's job does.
fn close_some(edit traffic: Traffic, now: Int, step_size: Int) {
  make_change(edit traffic, moment_at(now), after => {
    for site in SiteId.all {
      for key, day in after.days_between(site.name, date_at(0), date_at(99)) {
        if day.closes_at <= moment_at(now) and day.in_totals < day.views {
          after.close_some(key, step_size)
        }
      }
    }
  })
}

// Each of the site's goals is named by a number. `replace` deletes any that has it, and makes one.
type GoalChange = keep | replace(Few, Plan) | delete(Few) | set_also(Few, Size, OtherPages)
data Round { batch: Batch, change: GoalChange, then: Step, waits: Bool }
type Rounds = List<Round> where it.size <= 10

data Edit { minute: Int, step: Int, also: OtherPages }
data ModelGoal { plan: Plan, first_day: Int, edits: List<Edit> = [] }

// A day counts by the edits that were made before it closed.
fn ModelGoal.plan_on(self, day: Int) -> Plan {
  var plan = @plan
  for made in @edits {
    if made.minute < (day + 2) * minutes_per_day { plan[made.step].also = made.also }
  }

  plan
}

test "a goal's figures agree with a plain list of views, whenever it's made or changed or a day closes" (
  first_plan: Plan,
  rounds: Rounds,
  filters: Filters,
) {
  set_time_limit(120s)
  var traffic = Traffic(), views = List<Seen>(), now = 2 * minutes_per_day
  var goals = Map<Few, ModelGoal>()
  make_goal(edit traffic, edit goals, 0, first_plan, "first", now)
  for i, round in rounds {
    post(edit traffic, edit views, :a, round.batch, now)
    make_change(edit traffic, moment_at(now), after => {
      change_goal(edit after, edit goals, round.change, now)
    })

    // No one change may both delete a goal and make another of its name.
    if round.change is :replace(name, plan) {
      make_change(edit traffic, moment_at(now), after => {
        make_goal(edit after, edit goals, name, plan, "goal-{i}", now)
      })
    }

    if round.waits { now += 720 }
    take_step(edit traffic, edit views, edit now, round.then)
    make_change(edit traffic, moment_at(now), after => {
      for id in after.discarded.all().keys() { after.purge_some(id, step_size: 2) }
    })

    for asked in [filters.question(), Question { from: date_at(0), to: date_at(99) }] {
      expect_same_reports(traffic, views.filter(view => view.site == :a), goals, asked)
    }
  }
}

fn change_goal(
  edit traffic: Traffic,
  edit goals: Map<Few, ModelGoal>,
  change: GoalChange,
  now: Int,
) {
  if change is :set_also(name, step, also) and edit goals.get(name) is some(model) {
    index = step % model.plan.size
    model.edits.push(Edit { minute: now, step: index, also })
    _ = traffic.set_also(("a", "{name}"), index, also.map(n => "/{n}"), moment_at(now))
  }

  if change is :replace(name, _) | :delete(name) {
    expect traffic.delete_goal(("a", "{name}"), moment_at(now))
      == (goals.swap_remove(name) is not none)
  }
}

fn make_goal(
  edit traffic: Traffic,
  edit goals: Map<Few, ModelGoal>,
  name: Few,
  plan: Plan,
  id: Str,
  now: Int,
) {
  yesterday = now / minutes_per_day - 1
  goals[name] = ModelGoal { plan, first_day: yesterday }

  steps = plan.map(stage => goal.Step {
    page: stage.page.map(n => "/{n}") else "/",
    below: stage.page is none,
    also: stage.also.map(n => "/{n}"),
  })

  first_date = traffic.first_goal_date("a", model_site.calendar(), moment_at(now))
  expect first_date == date_at(yesterday)
  traffic.add_goal(("a", "{name}"), Goal { id, steps, first_date })
}

fn expect_same_reports(
  traffic: Traffic,
  views: [Seen],
  goals: Map<Few, ModelGoal>,
  asked: Question,
) {
  for by in Grouping.all {
    expect actual_lines(traffic, "a", Question { ..asked, by }) == expected_lines(views, asked, by)
    for name, model in goals {
      from = max(asked.from, date_at(model.first_day))
      question = Question { ..asked, from, by, goal: traffic.goals.get(("a", "{name}")) }
      expect actual_lines(traffic, "a", question) == expected_lines(views, question, by, model)
    }
  }
}
