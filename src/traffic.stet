// The stored traffic of every site. Only this module edits it, and package.stet says which others
// may read its figures.
//
// An open day is a trail of visits for each visitor. Closing it moves those into its totals, a few
// at a time. A report adds up both, so it's the same before, during and after.
part traffic_aliases, traffic_goals

import codec
import sha256
import time { Date }
import server/saved_state { Tx }
import server/store
import ./calendar { Calendar }
import ./funnel { Funnel }
import ./goal { Also, Goal, steps_reached }
import ./intake { Arrival, Refusal }
import ./tally { Tally }
import ./totals { Detail, TotalKey }
import ./visits { CountedView, Trail, View }

// A view rewrites its visitor's whole trail, and a report reads every trail of an open day. The
// quotas of views bound the time that each of those takes. The one of bytes bounds the disk
// that a day takes, and the memory for a report on it.
pub data Quotas {
  views_per_day: Int = 1_000_000,
  views_per_visitor: Int = 1_000,
  bytes_per_day: Int = 128_000_000,
}

pub type DayKey = (Text, Date)         // the site's id, and a date in its time zone
pub type TrailKey = (Text, Date, u64)  // and a visitor's hash

// Other writers wait for each step of closing or purging, so it ends after this many views or rows.
// Larger steps of long pages can also run a small server out of memory.
const usual_step_size = 200

// About how many views' trails are asked for from the disk at a time.
const views_per_walk = 400

// A day on which a site had views. `in_totals` of them have moved into its totals.
pub data Day {
  views: Size = 0,
  closes_at: Moment,
  in_totals: Size = 0,
  closing_steps: Size = 0,
  bytes: Size = 0,  // This leaves out views that were saved before there was a quota of bytes.
  has_times: Bool = false,  // This is false if it has views from before there were goals.
  partway: Partway? = none,
} where in_totals <= views

// A trail that closing has begun on. Its first `views` counted views are in the totals already, but
// it stays as it is until they all are, since a goal needs the whole of a visit.
pub data Partway { visitor: u64, views: Size }

fn Day.moved_from(self, visitor: u64) -> Size {
  if @partway is some(begun) and begun.visitor == visitor { begun.views } else { 0 }
}

// A day that has begun to close stays closed, even if the clock is set back.
pub fn Day.is_open(self, now: Moment) -> Bool { @closing_steps == 0 and now < @closes_at }

pub data DayIndexes { closing: store.Due }

pub DayIndexes is store.Indexes<DayKey, Day> {
  fn add_keys(edit self, _key: DayKey, day: Day) {
    // A day first falls due at its closing time, and stays due while any view is left in a trail.
    claim every at: Moment {
      if @closing.index.has(at) and not (old self).closing.index.has(at) { at >= day.closes_at }
    }

    claim if day.views > 0 and day.in_totals == 0 and day.closing_steps == 0 {
      @closing.index.has(day.closes_at)
    }

    claim if day.in_totals < day.views {
      any at: Moment { @closing.index.has(at) }
    }

    // A step has to change its row's time.
    if day.in_totals < day.views { @closing.add(day.closes_at + 1ms * day.closing_steps) }
  }
}

// A deleted site or goal whose rows haven't all been removed yet. Its key is its id.
pub data Discarded { next_step_at: Moment }
pub data DiscardedIndexes { purging: store.Due }

pub DiscardedIndexes is store.Indexes<Text, Discarded> {
  fn add_keys(edit self, _site_id: Text, discarded: Discarded) {
    @purging.add(discarded.next_step_at)
  }
}

// A table that grows with a site's views has to be on disk, since all sites share the memory.
pub type Traffic {
  days: store.Table<DayKey, Day, store.InMemory, DayIndexes> = store.Table(),
  trails: store.Table<TrailKey, Trail, store.OnDisk> = store.Table(),
  totals: store.Table<TotalKey, Tally, store.OnDisk> = store.Table(),
  pub readonly discarded: store.Table<Text, Discarded, store.InMemory, DiscardedIndexes> =
    store.Table(),
  pub readonly goals: store.Table<GoalKey, Goal, store.InMemory, GoalIndexes> = store.Table(),
  funnels: store.Table<FunnelKey, Funnel, store.OnDisk> = store.Table(),
  long_pages: store.Table<AliasKey, Text, store.OnDisk> = store.Table(),
}

pub Traffic is store.Tables { may edit }

pub fn Traffic.new() -> Traffic { Traffic {} }

// Returns an item for each arrival, which is none if it was accepted.
pub fn Traffic.record(
  edit self,
  site_id: Str,
  arrivals: [Arrival],
  now: Moment,
  quotas: Quotas = Quotas {},
) -> List<Refusal?> {
  claim result.size == arrivals.size
  claim every key: DayKey {
    if (old @days).row(key) is some(was) { @days.row(key) is some(day) and day.may_follow(was) }
  }

  // No day is taken over its quota, though one may be over it already if the quota was lowered.
  claim every key: DayKey {
    (@days.row(key)?.bytes else 0) <= max((old @days).row(key)?.bytes else 0, quotas.bytes_per_day)
  }

  // Views that are refused, for whatever reason, don't so much as put a row back.
  claim if result.all(outcome => outcome is not none) {
    identical(@days, old @days) and identical(@trails, old @trails)
  }

  // Each row is read once and written at most once, however many of these views it gets.
  var days = Map<Date, Day>(), trails = Map<(Date, u64), Trail>(), outcomes = List<Refusal?>()
  var grown_days = Set<Date>(), grown_trails = Set<(Date, u64)>()
  for arrival in arrivals {
    invariant if outcomes.all(each => each is not none) {
      grown_days.is_empty() and grown_trails.is_empty()
    }

    invariant every changed, now_is in days {
      if @days.row((site_id, changed)) is some(was) { now_is.may_follow(was) }
    }

    invariant every changed, now_is in days {
      now_is.bytes <= max(@days.row((site_id, changed))?.bytes else 0, quotas.bytes_per_day)
    }

    Arrival { date, closes_at, visitor, view } = arrival
    edit day = days.get_or_insert_by(date, () => @days.get((site_id, date))
      else Day { closes_at, has_times: true })
    edit trail = trails.get_or_insert_by(
      (date, visitor),
      () => @trails.get((site_id, date, visitor)) else Trail(),
    )
    outcome = admit(edit day, edit trail, view, now, quotas)
    if outcome is none {
      grown_days.add(date)
      grown_trails.add((date, visitor))
    }

    outcomes.push(outcome)
  }

  for date, day in days {
    if grown_days.has(date) { @days.put((site_id, date), day) }
  }

  for (date, visitor), trail in trails {
    if grown_trails.has((date, visitor)) { @trails.put((site_id, date, visitor), trail) }
  }

  outcomes
}

fn admit(edit day: Day, edit trail: Trail, view: View, now: Moment, quotas: Quotas) -> Refusal? {
  // A view that's accepted is counted once, and one that's refused changes nothing.
  spec added = if result is none { 1 } else { 0 }
  spec its_bytes = view.page.size + view.source.name.size
  claim day.views == (old day).views + added
  claim day.bytes == (old day).bytes + added * its_bytes
  claim trail.view_count() == (old trail).view_count() + added
  claim day == Day { ..old day, views: day.views, bytes: day.bytes }
  claim if result is not none { day == old day and identical(trail, old trail) }

  // It's accepted exactly when its day is open and has room for it.
  spec is_open = now < (old day).closes_at and (old day).closing_steps == 0
  spec has_room = (old day).views < quotas.views_per_day
    and (old day).bytes + its_bytes <= quotas.bytes_per_day
    and (old trail).view_count() < quotas.views_per_visitor
  claim (result is none) == (is_open and has_room)

  if not day.is_open(now) { return :day_closed }
  if day.views >= quotas.views_per_day { return :day_full }
  if day.bytes + view.size() > quotas.bytes_per_day { return :day_full }
  if trail.view_count() >= quotas.views_per_visitor { return :visitor_full }
  day.views += 1
  day.bytes += view.size()
  trail.add(view)
  none
}

pub fn Traffic.closing_times(self) -> store.Times<DayKey> { @days.times(it => it.closing) }

// Moves some of a day's views into its totals. The day is due again if any are left.
pub fn Traffic.close_some(edit self, key: DayKey, step_size: Int = usual_step_size) {
  day = @days.get(key) else panic("a day that's due is there")
  var gains = Gains {}, emptied = List<TrailKey>(), partway: Partway? = none
  @walk_trails(key, (trail_key, trail) => {
    views = trail.counted_views()
    var moved = day.moved_from(trail_key.2)
    while moved < views.size and not gains.fill_step(step_size) {
      @count(edit gains, trail_key, views[moved..moved + 1])
      moved += 1
    }

    if moved < views.size {
      partway = Partway { visitor: trail_key.2, views: moved }
    } else {
      emptied.push(trail_key)
    }

    not gains.fill_step(step_size)
  })

  for trail_key in emptied { @trails.remove(trail_key) }
  for total_key, tally in gains.totals {
    stored_key = @shorten(total_key)
    var total = @totals.get(stored_key) else Tally()
    total.merge(tally)
    @totals.put(stored_key, total)
  }

  for funnel_key, funnel in gains.funnels {
    @funnels.put(funnel_key, merged(@funnels.get(funnel_key), funnel))
  }

  @days.put(key, Day {
    ..day,
    in_totals: day.in_totals + gains.views,
    closing_steps: day.closing_steps + 1,
    partway,
  })
}

// What some views add to the stored figures, as they leave their trails.
data Gains {
  views: Size = 0,
  totals: Map<TotalKey, Tally> = Map(),
  funnels: Map<FunnelKey, Funnel> = Map(),
}

// A view can need three totals of its own. Goals multiply those, so they shorten the step.
fn Gains.fill_step(self, step_size: Int) -> Bool {
  @views >= step_size or @totals.size + @funnels.size >= 3 * step_size
}

fn Traffic.count(self, edit gains: Gains, key: TrailKey, views: [CountedView]) {
  (site_id, date, visitor) = key
  gains.views += views.size
  totals.add_views(edit gains.totals, site_id, date, visitor, views)
  @count_for_goals(edit gains.funnels, key, views)
}

// Has `purge_some` remove a deleted site's traffic, which may be too much for one change.
pub fn Traffic.discard(edit self, site_id: Str, now: Moment) {
  for key in @goals.all().under(site_id).keys() { _ = @delete_goal(key, now) }
  @discarded.insert(site_id, Discarded { next_step_at: now })
}

pub fn Traffic.purge_some(edit self, id: Str, step_size: Int = usual_step_size) {
  // List a new table here too.
  Traffic { days: _, trails: _, totals: _, discarded: _, goals: _, funnels: _, long_pages: _ } =
    self

  // The days go first, so that none is left trying to close without its trails.
  has_removed = not @days.remove_range(:under(id), step_size).is_empty()
    or @purge_some_trails(id, step_size)
    or not @totals.remove_range(:under(id), step_size).is_empty()
    or not @long_pages.remove_range(:under(id), step_size).is_empty()
    or not @funnels.remove_range(:under(id), step_size).is_empty()
  if has_removed {
    _ = @discarded.update(id, discarded => discarded.next_step_at += 1ms)
  } else {
    @discarded.remove(id)
  }
}

// Removing a trail reads it, and one can take 2 MB, so this counts views and not rows. Returns
// false if there were none.
fn Traffic.purge_some_trails(edit self, site_id: Str, step_size: Int) -> Bool {
  var keys = List<TrailKey>(), views = 0
  @walk_trails(site_id, (key, trail) => {
    keys.push(key)
    views += trail.view_count()
    views < step_size
  })

  for key in keys { @trails.remove(key) }
  not keys.is_empty()
}

// The days that had views, with both dates included.
pub fn Traffic.days_between(self, site_id: Str, from: Date, to: Date) -> Map<DayKey, Day> {
  @days.all().from((site_id, from)).through((site_id, to)).to_map()
}

// Gives each visitor's views that aren't in the day's totals yet.
pub fn Traffic.each_trail(self, site_id: Str, date: Date, take_in: fn(u64, [CountedView])) {
  day = @days.get((site_id, date))
  @walk_trails((site_id, date), ((_, _, visitor), trail) => {
    take_in(visitor, trail.counted_views()[(day?.moved_from(visitor) else 0)..])
    true
  })
}

// Gives trails to `go_on`, in order, until it returns false. A walk with no limit reads dozens of
// rows ahead, and a trail can take 2 MB, so this asks for fewer at a time where they're long.
fn Traffic.walk_trails(self, under: store.Prefix<TrailKey>, go_on: fn(TrailKey, Trail) -> Bool) {
  var last: TrailKey? = none, wanted = 1
  loop {
    var found = 0, views = 0
    for row in @trails.all().under(under).after(last).limit(wanted) {
      (key, trail) = (row.key(), row.value())
      if not go_on(key, trail) { return }
      found += 1
      views += trail.view_count()
      last = key
    }

    if found < wanted { return }
    wanted = max(1, min(2 * wanted, wanted * views_per_walk / views))
  }
}

// Reads a day's totals at one level of detail, for one page or for all. Each comes with its stored
// key and its page, if the detail has one.
pub fn Traffic.each_total(
  self,
  site_id: Str,
  date: Date,
  detail: Detail,
  page: Str?,
  take_in: fn(TotalKey, Str?, Tally),
) {
  name = page else {
    for row in @totals.all().under((site_id, date, detail.name)) {
      key = row.key()
      long_page = @long_page_of(key)
      take_in(key, if long_page is some(whole) { whole } else { totals.page_in(key) }, row.value())
    }

    return
  }

  // Totals from before there were aliases are under the page itself, and a day may have both kinds.
  for spelling in Set.of([alias_of(name), name]) {
    for row in @totals.all().under((site_id, date, detail.name, spelling)) {
      take_in(row.key(), name, row.value())
    }
  }
}

// Whether `rule` is true of each site that has gained views since `before`.
pub fn Traffic.all_sites_with_new_views(self, before: Traffic, rule: fn(Str) -> Bool) -> Bool {
  @days.all_changes(before.days, ((site_id, _), old_day, new_day) => {
    (new_day?.views else 0) <= (old_day?.views else 0) or rule(site_id)
  })
}

pub fn Traffic.keeps_days_closed(self, before: Traffic) -> Bool {
  @days.all_changes(before.days, (_, old_day, new_day) => {
    (some(was), some(day)) = (old_day, new_day) else return true
    day.may_follow(was)
  })
}

// A day keeps its closing time. Once it has begun to close, it stays closed with the same views.
fn Day.may_follow(self, was: Day) -> Bool {
  @closes_at == was.closes_at
    and @closing_steps >= was.closing_steps
    and (was.closing_steps == 0 or @views == was.views)
}

// The other rules for a change from `before` to this. They leave out discarded sites.
pub fn Traffic.guard_rules(self, before: Traffic, edit tx: Tx) {
  // A new table needs rules too.
  Traffic { days: _, trails: _, totals: _, discarded: _, goals: _, funnels: _, long_pages: _ } =
    self
  @guard_days(before, edit tx)
  trails = @trail_changes(before)
  @guard_trails(before, trails, edit tx)
  @guard_totals(before, trails.moved.totals, edit tx)
  @guard_aliases(before, edit tx)
  @guard_goals(before, edit tx)
  @guard_funnels(before, trails.moved.funnels, edit tx)
}

fn Traffic.guard_days(self, before: Traffic, edit tx: Tx) {
  only_while_open = @days.all_changes(before.days, ((site_id, _), old_day, new_day) => {
    if before.discarded.has(site_id) { return true }
    old_views = old_day?.views else 0
    new_day is some(day)
      and (day.views == old_views or (day.views > old_views and (old_day else day).is_open(tx.now)))
  })

  tx.guard_rule("a day gains views only while it's open, and never loses any", only_while_open)

  closes_on_time = @days.all_changes(before.days, (_, old_day, new_day) => {
    day = new_day else return true
    if day.closing_steps == 0 { return day.in_totals == 0 }
    (old_day?.closing_steps else 0) > 0 or tx.now >= day.closes_at
  })

  tx.guard_rule("a day doesn't begin to close before its time", closes_on_time)
}

fn Traffic.guard_trails(self, before: Traffic, trails: TrailChanges, edit tx: Tx) {
  tx.guard_rule(
    "each of a day's views is in one of its visits, or else in its totals",
    trails.growth
      == @day_growth(before, day => day.views - day.in_totals + (day.partway?.views else 0)),
  )

  // So a closed day's trails can only be removed, and none is left empty to keep a visitor's hash.
  tx.guard_rule("a trail is saved only when it gains views", trails.all_saved_grew)
  tx.guard_rule(
    "closing only goes forward through a trail that's there",
    trails.partway_is_in_trail,
  )
}

fn Traffic.guard_totals(self, before: Traffic, moved: Map<TotalKey, Tally>, edit tx: Tx) {
  var taken = Map<DayKey, Int>()
  for key, tally in moved {
    if totals.is_whole_day(key) { taken[(key.0, key.1)] = tally.views }
  }

  tx.guard_rule(
    "a day's totals change only by taking views from its trails",
    taken == @day_growth(before, day => day.in_totals),
  )
  tx.guard_rule(
    "a day's totals change only by the views that left its trails, in every count and sketch",
    @totals_gained_just(before, moved),
  )
}

// What a change did to the trails. The rules share this, since each pass over them takes time.
data TrailChanges {
  growth: Map<DayKey, Int> = Map(),  // in views, for each day on which it wasn't 0
  moved: Gains = Gains {},           // the figures of the views that left them
  all_saved_grew: Bool = true,
  partway_is_in_trail: Bool = true,
}

fn Traffic.trail_changes(self, before: Traffic) -> TrailChanges {
  var changes = TrailChanges {}
  _ = @trails.all_changes(before.trails, ((site_id, date, visitor), old_trail, new_trail) => {
    gained = (new_trail?.view_count() else 0) - (old_trail?.view_count() else 0)
    changes.growth.get_or_insert((site_id, date), 0) += gained
    if new_trail is not none {
      if gained <= 0 { changes.all_saved_grew = false }
    } else if old_trail is some(trail) and not before.discarded.has(site_id) {
      before.count_up_to(edit changes.moved, (site_id, date, visitor), trail, trail.view_count())
    }

    true
  })

  changes.partway_is_in_trail = @days.all_changes(before.days, ((site_id, date), _, day) => {
    if before.discarded.has(site_id) { return true }
    begun = day?.partway else return true
    key: TrailKey = (site_id, date, begun.visitor)
    trail = @trails.get(key) else return false
    if not before.moved_from(key) <= begun.views < trail.view_count() { return false }
    before.count_up_to(edit changes.moved, key, trail, begun.views)
    true
  })

  changes.growth.retain(((site_id, _), gained) => gained != 0 and not before.discarded.has(site_id))
  changes
}

fn Traffic.moved_from(self, key: TrailKey) -> Size {
  @days.get((key.0, key.1))?.moved_from(key.2) else 0
}

// Counts those of a trail's first `end` views that aren't in the totals yet.
fn Traffic.count_up_to(self, edit gains: Gains, key: TrailKey, trail: Trail, end: Int) {
  @count(edit gains, key, trail.counted_views()[@moved_from(key)..end])
}

// Whether each of these tallies was merged into its total, and no other total changed.
fn Traffic.totals_gained_just(self, before: Traffic, gains: Map<TotalKey, Tally>) -> Bool {
  var changed = 0, as_expected = 0
  _ = @totals.all_changes(before.totals, (key, old_total, new_total) => {
    if before.discarded.has(key.0) { return true }
    changed += 1
    page = @long_page_of(key) else key.3
    if key.3.size <= max_page_in_key and gains.get(with_page(key, page)) is some(gain) {
      var expected = old_total else Tally()
      expected.merge(gain)
      if new_total == expected { as_expected += 1 }
    }

    true
  })

  changed == gains.size and as_expected == gains.size
}

// How much a change added to an amount, for each day on which it wasn't 0.
fn Traffic.day_growth(self, before: Traffic, amount: fn(Day) -> Int) -> Map<DayKey, Int> {
  var grown = Map<DayKey, Int>()
  _ = @days.all_changes(before.days, (key, old_day, new_day) => {
    change = (new_day.map(day => amount(day)) else 0) - (old_day.map(day => amount(day)) else 0)
    if change != 0 and not before.discarded.has(key.0) { grown[key] = change }
    true
  })

  grown
}
