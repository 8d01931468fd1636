// The route that reports a site's figures.
import error
import format { Flat }
import json { Json }
import time { Date }
import server/http { Request, SignedIn }
import server/verbs { Verbs }
import ./access { Viewer }
import ./address
import ./report { Grouping, Question, Report }
import ./site { Site }
import ./source { Channel, source_name }
import ./state { State, database }

const usual_days = 30

pub fn add_routes(edit router: http.Router<Text>) {
  // A day may have a million different pages to rank.
  router.with(http.Options { memory: 1 << 30, time_limit: 60s }, group => {
    group.read("GET /sites/:site_id/report", show)
  })
}

pub type RowLimit = Int where 1 <= it <= 1_000

pub data Wanted is http.Query {
  from: Date?,
  to: Date?,
  page: Text?,
  source: Text?,
  channel: Channel?,
  by: Grouping?,
  offset: Size = 0,
  limit: RowLimit = 100,
}

pub data ReportResponse is Json {
  from: Date,
  to: Date,
  is_final: Bool,  // Every day in the range has closed.
  report: Flat<Report>,
}

fn show(caller: SignedIn<Text>, request: Request, site_id: Str, wanted: Wanted) -> ReportResponse {
  now = Clock.now()
  database.read(request, state => response_for(state, caller, site_id, wanted, now))
}

// privacy.stet covers this function and not the handler, so put any new logic here.
pub fn response_for(
  state: State,
  caller: SignedIn<Text>,
  site_id: Str,
  wanted: Wanted,
  now: Moment,
) -> ReportResponse {
  // It asks only about the site that the caller was checked for.
  claim before report.answer(_, asked, _, _, _) { asked == site_id }

  viewer = access.viewer(state, caller, site_id)
  question = question_of(wanted, viewer.site, now)
  Question { from, to, .. } = question
  ReportResponse {
    from,
    to,
    is_final: is_final(state, viewer, from, to, now),
    report: Flat(
      report.answer(state.traffic, viewer.site_id, question, wanted.offset, wanted.limit)
    ),
  }
}

fn is_final(state: State, viewer: Viewer, from: Date, to: Date, now: Moment) -> Bool {
  closes_at = viewer.site.calendar().closes_at(to) else return false
  days = state.traffic.days_between(viewer.site_id, from, to)

  // A day with no views has no row to close, and its first view may be being saved right now.
  is_settled = days.has((viewer.site_id, to)) or closes_at <= state.settled_at
  closes_at <= now and is_settled and days.all((_, day) => day.closing_steps > 0)
}

// Filters are cleaned as views are, so any spelling of a page finds it.
fn question_of(wanted: Wanted, site: Site, now: Moment) -> Question {
  claim if succeeds {
    result.from <= result.to and result.by == wanted.by and result.channel == wanted.channel
  }

  // The default range is 30 days, which end today in the site's own time zone.
  claim if succeeds { result.to == (wanted.to else site.calendar().date_of(now)) }
  claim if succeeds {
    match wanted.from {
      some(first) => result.from == first
      none => result.to.day_number() - result.from.day_number() + 1 == 30
    }
  }

  to = wanted.to else site.calendar().date_of(now)
  from = error.check_field("from", wanted.from else to.plus_days(1 - usual_days), "is needed")
  if from > to {
    fail error.bad_request("The range ends before it begins.", code: "bad_range")
  }

  var question = Question { from, to, channel: wanted.channel, by: wanted.by }
  question.source = wanted.source.map(name => source_name(name))
  if wanted.page is some(written) {
    page: Text? = address.page_of(written, site.domain) catch _ { none }
    question.page = error.check_field("page", page, "must be a path or an address on this site")
  }

  question
}
