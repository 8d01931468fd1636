// The stored traffic of every site. Only this module edits it.
import time { Date }
import server/saved_state { Tx }
import server/store
import ./intake { Arrival, Refusal }
import ./report { Question, Report }
import ./visits { Trail, View }

// A view rewrites its visitor's whole trail, and a report reads every trail of an open day. These
// quotas bound the time that each of those takes.
pub data Quotas { views_per_day: Int = 1_000_000, views_per_visitor: Int = 1_000 }

pub type DayKey = (Text, Date)         // the site's id, and a date in its time zone
pub type TrailKey = (Text, Date, u64)  // and a visitor's hash

// A day on which a site had views.
pub data Day { views: Size = 0, closes_at: Moment }

pub fn Day.is_open(self, now: Moment) -> Bool { now < @closes_at }

pub type Traffic {
  pub readonly days: store.Table<DayKey, Day> = store.Table(),
  pub readonly trails: store.Table<TrailKey, Trail> = store.Table(),
}

pub Traffic is store.Tables { may edit }

pub fn Traffic.new() -> Traffic { Traffic {} }

// Returns an item for each arrival, which is none if it was accepted.
pub fn Traffic.record(
  edit self,
  site_id: Str,
  arrivals: [Arrival],
  now: Moment,
  quotas: Quotas = Quotas {},
) -> List<Refusal?> {
  // Each row is read and written once, however many of these views it gets.
  var days = Map<Date, Day>(), trails = Map<(Date, u64), Trail>(), outcomes = List<Refusal?>()
  for arrival in arrivals {
    Arrival { date, closes_at, visitor, view } = arrival
    edit day = days.get_or_insert_by(date, () => @days.get((site_id, date)) else Day { closes_at })
    edit trail = trails.get_or_insert_by(
      (date, visitor),
      () => @trails.get((site_id, date, visitor)) else Trail(),
    )
    outcomes.push(admit(edit day, edit trail, view, now, quotas))
  }

  for date, day in days {
    if day.views > 0 { @days.put((site_id, date), day) }
  }

  for (date, visitor), trail in trails {
    if not trail.visits.is_empty() { @trails.put((site_id, date, visitor), trail) }
  }

  outcomes
}

fn admit(edit day: Day, edit trail: Trail, view: View, now: Moment, quotas: Quotas) -> Refusal? {
  if not day.is_open(now) { return :day_closed }
  if day.views >= quotas.views_per_day { return :day_full }
  if trail.view_count() >= quotas.views_per_visitor { return :visitor_full }
  day.views += 1
  trail.add(view)
  none
}

pub fn Traffic.report(self, site_id: Str, question: Question) -> Report {
  var found = Report(question)
  for row in @trails.all().from((site_id, question.from)).through((site_id, question.to)) {
    (_, date, visitor) = row.key()
    found.add_trail(date, visitor, row.value())
  }

  found
}

// The rules for a change from `before` to this.
pub fn Traffic.guard_rules(self, before: Traffic, edit tx: Tx) {
  only_while_open = @days.all_changes(before.days, (_, old_day, new_day) => {
    old_views = old_day?.views else 0
    new_day is some(day)
      and (day.views == old_views or (day.views > old_views and (old_day else day).is_open(tx.now)))
  })

  tx.guard_rule("a day gains views only while it's open, and never loses any", only_while_open)

  in_trails =
    growth(@trails, before.trails, ((site, date, _)) => (site, date), trail => trail.view_count())
  accepted = growth(@days, before.days, key => key, day => day.views)
  tx.guard_rule("each of a day's views is in one of its visits", in_trails == accepted)
}

// How much a change added to an amount, for each day on which it wasn't 0.
fn growth<K: store.SavedKey, V: Copy + Owned + Equal, In: store.Place<V>, By: store.Indexes<K, V>>(
  after: store.Table<K, V, In, By>,
  before: store.Table<K, V, In, By>,
  day_of: fn(K) -> DayKey,
  amount: fn(V) -> Int,
) -> Map<DayKey, Int> {
  var grown = Map<DayKey, Int>()
  _ = after.all_changes(before, (key, old_row, new_row) => {
    grown.get_or_insert(day_of(key), 0) += (new_row.map(amount) else 0)
      - (old_row.map(amount) else 0)
    true
  })

  grown.retain((_, change) => change != 0)
  grown
}
