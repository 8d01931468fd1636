// The stored traffic of every site. Only this module edits it.
//
// An open day is a trail of visits for each visitor. Closing it moves those into its totals, a few
// at a time. A report adds up both, so it's the same before, during and after.
import time { Date }
import server/saved_state { Tx }
import server/store
import ./intake { Arrival, Refusal }
import ./tally { Tally }
import ./totals { Detail, TotalKey }
import ./visits { Trail, View }

// A view rewrites its visitor's whole trail, and a report reads every trail of an open day. These
// quotas bound the time that each of those takes.
pub data Quotas { views_per_day: Int = 1_000_000, views_per_visitor: Int = 1_000 }

pub type DayKey = (Text, Date)         // the site's id, and a date in its time zone
pub type TrailKey = (Text, Date, u64)  // and a visitor's hash

// Other writers wait for each step of closing or purging, so it ends after this many views or rows.
const usual_step_size = 1_000

// A day on which a site had views. `in_totals` of them have left its trails.
pub data Day { views: Size = 0, closes_at: Moment, in_totals: Size = 0, closing_steps: Size = 0 }
  where in_totals <= views

// A day that has begun to close stays closed, even if the clock is set back.
pub fn Day.is_open(self, now: Moment) -> Bool { @closing_steps == 0 and now < @closes_at }

pub data DayIndexes { closing: store.Due }

pub DayIndexes is store.Indexes<DayKey, Day> {
  fn add_keys(edit self, _key: DayKey, day: Day) {
    // A day first falls due at its closing time, and stays due while any view is left in a trail.
    claim every at: Moment {
      if @closing.index.has(at) and not (old self).closing.index.has(at) { at >= day.closes_at }
    }

    claim if day.views > 0 and day.in_totals == 0 and day.closing_steps == 0 {
      @closing.index.has(day.closes_at)
    }

    claim if day.in_totals < day.views {
      any at: Moment { @closing.index.has(at) }
    }

    // A step has to change its row's time.
    if day.in_totals < day.views { @closing.add(day.closes_at + 1ms * day.closing_steps) }
  }
}

// A deleted site whose traffic hasn't all been removed yet.
pub data Discarded { next_step_at: Moment }
pub data DiscardedIndexes { purging: store.Due }

pub DiscardedIndexes is store.Indexes<Text, Discarded> {
  fn add_keys(edit self, _site_id: Text, discarded: Discarded) {
    @purging.add(discarded.next_step_at)
  }
}

pub type Traffic {
  pub readonly days: store.Table<DayKey, Day, store.InMemory, DayIndexes> = store.Table(),
  trails: store.Table<TrailKey, Trail> = store.Table(),
  totals: store.Table<TotalKey, Tally, store.OnDisk> = store.Table(),
  pub readonly discarded: store.Table<Text, Discarded, store.InMemory, DiscardedIndexes> =
    store.Table(),
}

pub Traffic is store.Tables { may edit }

pub fn Traffic.new() -> Traffic { Traffic {} }

// Returns an item for each arrival, which is none if it was accepted.
pub fn Traffic.record(
  edit self,
  site_id: Str,
  arrivals: [Arrival],
  now: Moment,
  quotas: Quotas = Quotas {},
) -> List<Refusal?> {
  // Each row is read and written once, however many of these views it gets.
  var days = Map<Date, Day>(), trails = Map<(Date, u64), Trail>(), outcomes = List<Refusal?>()
  for arrival in arrivals {
    Arrival { date, closes_at, visitor, view } = arrival
    edit day = days.get_or_insert_by(date, () => @days.get((site_id, date)) else Day { closes_at })
    edit trail = trails.get_or_insert_by(
      (date, visitor),
      () => @trails.get((site_id, date, visitor)) else Trail(),
    )
    outcomes.push(admit(edit day, edit trail, view, now, quotas))
  }

  for date, day in days {
    if day.views > 0 { @days.put((site_id, date), day) }
  }

  for (date, visitor), trail in trails {
    if not trail.visits.is_empty() { @trails.put((site_id, date, visitor), trail) }
  }

  outcomes
}

fn admit(edit day: Day, edit trail: Trail, view: View, now: Moment, quotas: Quotas) -> Refusal? {
  // A view that's accepted is counted once, and one that's refused changes nothing.
  spec added = if result is none { 1 } else { 0 }
  claim day.views == (old day).views + added
  claim trail.view_count() == (old trail).view_count() + added
  claim if result is not none { day == old day and identical(trail, old trail) }

  // It's accepted exactly when its day is open and has room for it.
  spec is_open = now < (old day).closes_at and (old day).closing_steps == 0
  spec has_room =
    (old day).views < quotas.views_per_day and (old trail).view_count() < quotas.views_per_visitor
  claim (result is none) == (is_open and has_room)

  if not day.is_open(now) { return :day_closed }
  if day.views >= quotas.views_per_day { return :day_full }
  if trail.view_count() >= quotas.views_per_visitor { return :visitor_full }
  day.views += 1
  trail.add(view)
  none
}

// Moves some of a day's trails into its totals. The day is due again if any are left.
pub fn Traffic.close_some(edit self, key: DayKey, step_size: Int = usual_step_size) {
  (site_id, date) = key
  var added = Map<TotalKey, Tally>(), moved = List<TrailKey>(), views = 0
  for row in @trails.all().under((site_id, date)) {
    (trail_key, trail) = (row.key(), row.value())
    totals.add_trail(edit added, site_id, date, trail_key.2, trail)
    moved.push(trail_key)
    views += trail.view_count()
    if views >= step_size { break }
  }

  for trail_key in moved { @trails.remove(trail_key) }
  for total_key, tally in added {
    var total = @totals.get(total_key) else Tally()
    total.merge(tally)
    @totals.put(total_key, total)
  }

  day = @days.get(key) else panic("a day that's due is there")
  @days.put(key, Day {
    ..day,
    in_totals: day.in_totals + views,
    closing_steps: day.closing_steps + 1,
  })
}

// Has `purge_some` remove a deleted site's traffic, which may be too much for one change.
pub fn Traffic.discard(edit self, site_id: Str, now: Moment) {
  @discarded.insert(site_id, Discarded { next_step_at: now })
}

pub fn Traffic.purge_some(edit self, site_id: Str, step_size: Int = usual_step_size) {
  Traffic { days: _, trails: _, totals: _, discarded: _ } = self  // List a new table here too.

  // The days go first, so that none is left trying to close without its trails.
  has_removed = not @days.remove_range(:under(site_id), step_size).is_empty()
    or not @trails.remove_range(:under(site_id), step_size).is_empty()
    or not @totals.remove_range(:under(site_id), step_size).is_empty()
  if has_removed {
    _ = @discarded.update(site_id, discarded => discarded.next_step_at += 1ms)
  } else {
    @discarded.remove(site_id)
  }
}

// The days that had views, with both dates included.
pub fn Traffic.days_between(self, site_id: Str, from: Date, to: Date) -> Map<DayKey, Day> {
  @days.all().from((site_id, from)).through((site_id, to)).to_map()
}

pub fn Traffic.each_trail(self, site_id: Str, date: Date, take_in: fn(u64, Trail)) {
  for row in @trails.all().under((site_id, date)) { take_in(row.key().2, row.value()) }
}

// Reads a day's totals at one level of detail, for one page or for all.
pub fn Traffic.each_total(
  self,
  site_id: Str,
  date: Date,
  detail: Detail,
  page: Str?,
  take_in: fn(TotalKey, Tally),
) {
  rows = match page {
    some(name) => @totals.all().under((site_id, date, detail.name, name))
    none => @totals.all().under((site_id, date, detail.name))
  }

  for row in rows { take_in(row.key(), row.value()) }
}

// The rules for a change from `before` to this. They leave out the sites that were discarded.
pub fn Traffic.guard_rules(self, before: Traffic, edit tx: Tx) {
  only_while_open = @days.all_changes(before.days, ((site_id, _), old_day, new_day) => {
    if before.discarded.has(site_id) { return true }
    old_views = old_day?.views else 0
    new_day is some(day)
      and (day.views == old_views or (day.views > old_views and (old_day else day).is_open(tx.now)))
  })

  tx.guard_rule("a day gains views only while it's open, and never loses any", only_while_open)

  stays_closed = @days.all_changes(before.days, (_, old_day, new_day) => {
    (some(was), some(day)) = (old_day, new_day) else return true
    day.closes_at == was.closes_at and day.closing_steps >= was.closing_steps
  })

  tx.guard_rule("a day's closing time never moves, and it never reopens", stays_closed)

  closes_on_time = @days.all_changes(before.days, (_, old_day, new_day) => {
    day = new_day else return true
    if day.closing_steps == 0 { return day.in_totals == 0 }
    (old_day?.closing_steps else 0) > 0 or tx.now >= day.closes_at
  })

  tx.guard_rule("a day doesn't begin to close before its time", closes_on_time)

  in_trails =
    before.growth(@trails, before.trails, key => (key.0, key.1), (_, trail) => trail.view_count())
  tx.guard_rule(
    "each of a day's views is in one of its visits, or else in its totals",
    in_trails
      == before.growth(@days, before.days, key => key, (_, day) => day.views - day.in_totals),
  )

  // So a day whose views are all in its totals has no trail left.
  has_views = @trails.all_changes(before.trails, (_, _, trail) => trail?.visits.is_empty() != true)
  tx.guard_rule("a visitor's hash is kept only along with views of theirs", has_views)

  moved = before.growth(@days, before.days, key => key, (_, day) => day.in_totals)
  in_totals = before.growth(
    @totals,
    before.totals,
    key => (key.0, key.1),
    (key, tally) => {
      if totals.is_whole_day(key) { tally.views } else { 0 }
    },
  )

  only_by_closing = in_totals == moved
    and moved.all((_, views) => views > 0)
    and @totals.all_changes(
      before.totals,
      (key, _, _) => moved.has((key.0, key.1)) or before.discarded.has(key.0),
    )
  tx.guard_rule("a day's totals change only by taking views from its trails", only_by_closing)
}

// How much a change added to an amount, for each day on which it wasn't 0.
fn Traffic.growth<K: store.SavedKey, V: Copy + Owned + Equal, In: store.Place<V>, By: store.Indexes<K, V>>(
  self,
  after: store.Table<K, V, In, By>,
  before: store.Table<K, V, In, By>,
  day_of: fn(K) -> DayKey,
  amount: fn(K, V) -> Int,
) -> Map<DayKey, Int> {
  var grown = Map<DayKey, Int>()
  _ = after.all_changes(before, (key, old_row, new_row) => {
    grown.get_or_insert(day_of(key), 0) += (new_row.map(row => amount(key, row)) else 0)
      - (old_row.map(row => amount(key, row)) else 0)
    true
  })

  grown.retain(((site_id, _), change) => change != 0 and not @discarded.has(site_id))
  grown
}
