// The route that reports a site's figures.
import error
import format { Flat }
import json { Json }
import time { Date }
import server/http { Request, SignedIn }
import server/verbs { Verbs }
import ./access { Viewer }
import ./address
import ./goal { Goal }
import ./report { Grouping, Question, Report }
import ./site { Site }
import ./source { Channel, source_name }
import ./state { State, database }

const usual_days = 30

pub fn add_routes(edit router: http.Router<Text>) {
  // A day may have a million different pages to rank.
  router.with(http.Options { memory: 1 << 30, time_limit: 60s }, group => {
    group.read("GET /sites/:site_id/report", show)
  })
}

pub type RowLimit = Int where 1 <= it <= 1_000

pub data Wanted is http.Query {
  from: Date?,
  to: Date?,
  page: Text?,
  source: Text?,
  channel: Channel?,
  by: Grouping?,
  goal: Text? = none,
  offset: Size = 0,
  limit: RowLimit = 100,
}

pub data ReportResponse is Json {
  from: Date,
  to: Date,
  is_final: Bool,  // Every day in the range has closed.
  report: Flat<Report>,
}

fn show(caller: SignedIn<Text>, request: Request, site_id: Str, wanted: Wanted) -> ReportResponse {
  now = Clock.now()
  database.read(request, state => response_for(state, caller, site_id, wanted, now))
}

// privacy.stet covers this function and not the handler, so put any new logic here.
pub fn response_for(
  state: State,
  caller: SignedIn<Text>,
  site_id: Str,
  wanted: Wanted,
  now: Moment,
) -> ReportResponse {
  // It asks only about the site that the caller was checked for.
  claim before report.answer(_, asked, _, _, _) { asked == site_id }

  viewer = access.viewer(state, caller, site_id)
  goal = wanted.goal.map(name => {
    error.check_field(
      "goal",
      state.traffic.goals.get((viewer.site_id, name)),
      "must be one of this site's",
    )
  })

  question = question_of(wanted, viewer.site, now, goal)
  Question { from, to, .. } = question
  ReportResponse {
    from,
    to,
    is_final: is_final(state, viewer, from, to, now),
    report: Flat(
      report.answer(state.traffic, viewer.site_id, question, wanted.offset, wanted.limit)
    ),
  }
}

fn is_final(state: State, viewer: Viewer, from: Date, to: Date, now: Moment) -> Bool {
  closes_at = viewer.site.calendar().closes_at(to) else return false
  days = state.traffic.days_between(viewer.site_id, from, to)

  // A day with no views has no row to close, and its first view may be being saved right now.
  is_settled = days.has((viewer.site_id, to)) or closes_at <= state.settled_at
  closes_at <= now and is_settled and days.all((_, day) => day.stage() is not :pending)
}

// Filters are cleaned as views are, so any spelling of a page finds it.
fn question_of(wanted: Wanted, site: Site, now: Moment, goal: Goal? = none) -> Question {
  claim if succeeds {
    result.from <= result.to and result.by == wanted.by and result.channel == wanted.channel
  }

  // The default range is 30 days, which end today in the site's own time zone.
  claim if succeeds { result.to == (wanted.to else site.calendar().date_of(now)) }
  claim if succeeds and goal is none {
    match wanted.from {
      some(first) => result.from == first
      none => result.to.day_number() - result.from.day_number() + 1 == 30
    }
  }

  // A goal takes just the days before its first out of that range.
  claim if succeeds and goal?.first_date is some(first) {
    result.from.day_number()
      == max(first.day_number(), wanted.from?.day_number() else (result.to.day_number() - 29))
  }

  to = wanted.to else site.calendar().date_of(now)
  if goal?.first_date is some(first) and to < first {
    fail error.bad_request(
      "The range ends before the goal's first date, {in_sentence(first)}.",
      code: "bad_range",
    )
  }

  var from = error.check_field("from", wanted.from else to.plus_days(1 - usual_days), "is needed")
  if from > to {
    fail error.bad_request("The range ends before it begins.", code: "bad_range")
  }

  if goal?.first_date is some(first) and from < first { from = first }
  var question = Question { from, to, channel: wanted.channel, by: wanted.by, goal }
  question.source = wanted.source.map(name => source_name(name))
  if wanted.page is some(written) {
    page: Text? = address.page_of(written, site.domain, :with_marks) catch _ { none }
    question.page = error.check_field("page", page, "must be a path or an address on this site")
  }

  question
}

// An error's message may hold numbers, but not a date's text.
fn in_sentence(date: Date) -> error.Sentence {
  "{date.year}-{date.month / 10}{date.month % 10}-{date.day / 10}{date.day % 10}"
}
