// Compares what's accepted and reported with a plain list of views. The model is written from
// README.md and NOTES.md, and calls none of the code that it checks.
import time
import server/saved_state
import ./intake { Refusal, SentView }
import ./site { Site }

// The model counts minutes from a midnight in the sites' time zone, which is 5:30 ahead of UTC.
const minutes_per_day = 1_440
const first_day = 20_000

fn moment_at(minute: Int) -> Moment { Moment.epoch() + 24h * first_day - 330m + 1m * minute }
fn date_at(day: Int) -> Date { Date.from_day_number(first_day + day) }

// These are in the order that wins a tie for a visit's entry.
table Origin | query: Str           | referrer: Str        | channel: Str | source: Str {
  tagged     | "?utm_source=Google" | ""                   | "campaign"   | "google"
  google     | ""                   | "https://google.de/" | "search"     | "google"
  direct     | ""                   | ""                   | "direct"     | "(direct)"
}

type SiteId = a | ab
type Few = Int where 0 <= it <= 2
type Quarter = Int where -4 <= it <= 4

// A view within an hour of the last midnight, or the one before.
data Drawn { visitor: Few, page: Few, origin: Origin, is_late: Bool, quarter_hours: Quarter }
type Batch = List<Drawn> where it.size <= 12
type Step = post(SiteId, Batch) | wait_12_hours | close_one_visitor
type Steps = List<Step> where it.size <= 20

data Seen { site: SiteId, visitor: Int, minute: Int, page: Text, origin: Origin }

fn Seen.day(self) -> Int { @minute / minutes_per_day }

fn Drawn.seen(self, site: SiteId, now: Int) -> Seen {
  midnight = (now / minutes_per_day - Int(@is_late)) * minutes_per_day
  minute = midnight + 15 * @quarter_hours
  Seen { site, visitor: @visitor, minute, page: "/{@page}", origin: @origin }
}

fn expected_refusal(view: Seen, now: Int) -> Refusal? {
  if view.minute > now + 5 { return :in_the_future }
  if now >= (view.day() + 2) * minutes_per_day { :day_closed } else { none }
}

// A view, with the origin and the size of its visit.
data Placed { view: Seen, origin: Origin, is_entry: Bool, visit_size: Int }

// Sorts the views, and cuts them at each new visitor, midnight and long pause.
fn place(views: [Seen]) -> List<Placed> {
  var visits = List<List<Seen>>()
  for view in views.sorted_by(
    view => (view.visitor, view.minute, Int(view.origin), view.page[..])
  ) {
    if visits.last()?.last() is some(last)
        and last.visitor == view.visitor
        and last.day() == view.day()
        and view.minute - last.minute <= 30 {
      visits[visits.size - 1].push(view)
    } else {
      visits.push([view])
    }
  }

  var placed = List<Placed>()
  for visit in visits {
    for i, view in visit {
      placed.push(Placed {
        view,
        origin: visit[0].origin,
        is_entry: i == 0,
        visit_size: visit.size,
      })
    }
  }

  placed
}

// Views, visits, bounces and visitors. So few visitors are estimated exactly.
fn numbers_of(placed: [Placed]) -> Text {
  (visits, bounces) = (placed.count(one => one.is_entry), placed.count(one => one.visit_size == 1))
  "{placed.size} {visits} {bounces} ~{Set.of(placed.map(one => one.view.visitor)).size}"
}

fn label_of(one: Placed, by: Grouping) -> Text {
  match by {
    :date => "{date_at(one.view.day())}"
    :page | :entry_page => one.view.page
    :source => "{one.origin.source} {one.origin.channel}"
    :channel => one.origin.channel
  }
}

// A report as lines: its total, and then its rows.
fn expected_lines(views: [Seen], question: Question, by: Grouping) -> List<Text> {
  kept = place(views).filter(one => {
    question.from <= date_at(one.view.day()) <= question.to
      and (question.page else one.view.page) == one.view.page
      and (question.source else one.origin.source) == one.origin.source
      and (question.channel?.name else one.origin.channel) == one.origin.channel
  })

  var rows = List<(Int, Text)>()
  for label in Set.of(kept.map(one => label_of(one, by))) {
    group = kept.filter(one => label_of(one, by) == label)
    visits = group.count(one => one.is_entry)
    if by is :entry_page and visits == 0 { continue }
    weight = if by is :date { 0 } else if by is :page { group.size } else { visits }
    rows.push((-weight, "{label} {numbers_of(group)}"))
  }

  var lines: List<Text> = [numbers_of(kept)]
  for (_, line) in rows.sorted() { lines.push(line) }
  lines
}

fn actual_lines(traffic: Traffic, site_id: Str, question: Question) -> List<Text> {
  found = json.parse(json.encode(answer(traffic, site_id, question, offset: 0, limit: 99)))
  var lines: List<Text> = [line_of(found.at("total"))]
  for row in found.at("rows").items() { lines.push(line_of(row)) }
  lines
}

fn line_of(row: json.Node) -> Text {
  labels = ["date", "page", "source", "channel"].filter_map(name => row.at(name).as_text())
  counts = ["views", "visits", "bounces"].map(name => "{row.at(name).int()}")
  "{labels.join(" ")} {counts.join(" ")} ~{row.at("unique_visitors").at("estimate").int()}".trim()
}

fn send(edit traffic: Traffic, view: Seen, now: Moment) -> Refusal? {
  site = Site { owner: "ann", domain: "a.example", time_zone: "Asia/Kolkata", visitor_key: [7; 16] }
  sent = SentView {
    visitor: "visitor-{view.visitor}",
    url: "{view.page}{view.origin.query}",
    referrer: view.origin.referrer,
    at: moment_at(view.minute),
  }

  arrival = intake.prepare(sent, site, site.calendar(), now) catch reason { return reason }
  traffic.record(view.site.name, [arrival], now)[0]
}

data Filters { skips_days: Few, is_short: Bool, page: Bool, source: Bool, channel: Bool }

fn Filters.question(self) -> Question {
  var question = Question {
    from: date_at(@skips_days),
    to: date_at(if @is_short { 2 } else { 99 }),
  }

  if @page { question.page = "/0" }
  if @source { question.source = "google" }
  if @channel { question.channel = :search }
  question
}

test "what's accepted and reported agrees with a plain list of views" (
  steps: Steps,
  filters: Filters,
) {
  set_time_limit(120s)
  var traffic = Traffic(), views = List<Seen>(), now = 2 * minutes_per_day
  for step in steps {
    before = copy traffic
    match step {
      :post(site, batch) => post(edit traffic, edit views, site, batch, now)
      :wait_12_hours => now += 720
      :close_one_visitor => close_one_visitor(edit traffic, now)
    }

    var tx = saved_state.fake_tx("", moment_at(now))
    traffic.guard_rules(before, edit tx)
    expect tx.broken_rule is none

    for asked in [filters.question(), Question { from: date_at(0), to: date_at(99) }] {
      for site in SiteId.all {
        for by in Grouping.all {
          expect actual_lines(traffic, site.name, Question { ..asked, by })
            == expected_lines(views.filter(view => view.site == site), asked, by)
        }
      }
    }
  }
}

fn post(edit traffic: Traffic, edit views: List<Seen>, site: SiteId, batch: [Drawn], now: Int) {
  for drawn in batch {
    view = drawn.seen(site, now)
    refusal = expected_refusal(view, now)
    expect send(edit traffic, view, moment_at(now)) == refusal
    if refusal is none { views.push(view) }
  }
}

// Takes a step for each day that's due, as the server's job does.
fn close_one_visitor(edit traffic: Traffic, now: Int) {
  for site in SiteId.all {
    for key, day in traffic.days_between(site.name, date_at(0), date_at(99)) {
      if day.closes_at <= moment_at(now) and day.in_totals < day.views {
        traffic.close_some(key, step_size: 1)
      }
    }
  }
}
