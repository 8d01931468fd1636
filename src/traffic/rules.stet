// The rules that every change to the traffic has to follow. `State.rules` runs them.
part of traffic

// Whether `rule` is true of each site that has gained views since `before`.
pub fn Traffic.all_sites_with_new_views(self, before: Traffic, rule: fn(Str) -> Bool) -> Bool {
  @days.all_changes(before.days, ((site_id, _), old_day, new_day) => {
    (new_day?.views else 0) <= (old_day?.views else 0) or rule(site_id)
  })
}

pub fn Traffic.keeps_days_closed(self, before: Traffic) -> Bool {
  @days.all_changes(before.days, (_, old_day, new_day) => {
    (some(was), some(day)) = (old_day, new_day) else return true
    day.may_follow(was)
  })
}

// A day keeps its closing time. Once it has begun to close, it stays closed with the same views.
fn Day.may_follow(self, was: Day) -> Bool {
  @closes_at == was.closes_at
    and @closing_steps >= was.closing_steps
    and (was.closing_steps == 0 or @views == was.views)
}

// The other rules for a change from `before` to this. They leave out discarded sites.
pub fn Traffic.guard_rules(self, before: Traffic, edit tx: Tx) {
  // A new table needs rules too.
  Traffic { days: _, trails: _, totals: _, discarded: _, goals: _, funnels: _, long_pages: _ } =
    self
  @guard_days(before, edit tx)
  trails = @trail_changes(before)
  @guard_trails(before, trails, edit tx)
  @guard_totals(before, trails.moved.totals, edit tx)
  @guard_aliases(before, edit tx)
  @guard_goals(before, edit tx)
  @guard_funnels(before, trails.moved.funnels, edit tx)
}

fn Traffic.guard_days(self, before: Traffic, edit tx: Tx) {
  only_while_open = @days.all_changes(before.days, ((site_id, _), old_day, new_day) => {
    if before.discarded.has(site_id) { return true }
    old_views = old_day?.views else 0
    new_day is some(day)
      and (day.views == old_views or (day.views > old_views and (old_day else day).is_open(tx.now)))
  })

  tx.guard_rule("a day gains views only while it's open, and never loses any", only_while_open)

  closes_on_time = @days.all_changes(before.days, (_, old_day, new_day) => {
    day = new_day else return true
    if day.closing_steps == 0 { return day.in_totals == 0 }
    (old_day?.closing_steps else 0) > 0 or tx.now >= day.closes_at
  })

  tx.guard_rule("a day doesn't begin to close before its time", closes_on_time)
}

fn Traffic.guard_trails(self, before: Traffic, trails: TrailChanges, edit tx: Tx) {
  tx.guard_rule(
    "each of a day's views is in one of its visits, or else in its totals",
    trails.growth
      == @day_growth(before, day => day.views - day.in_totals + (day.partway?.views else 0)),
  )

  // So a closed day's trails can only be removed, and none is left empty to keep a visitor's hash.
  tx.guard_rule("a trail is saved only when it gains views", trails.all_saved_grew)
  tx.guard_rule(
    "closing only goes forward through a trail that's there",
    trails.partway_is_in_trail,
  )
}

fn Traffic.guard_totals(self, before: Traffic, moved: Map<TotalKey, Tally>, edit tx: Tx) {
  var taken = Map<DayKey, Int>()
  for key, tally in moved {
    if totals.is_whole_day(key) { taken[(key.0, key.1)] = tally.views }
  }

  tx.guard_rule(
    "a day's totals change only by taking views from its trails",
    taken == @day_growth(before, day => day.in_totals),
  )
  tx.guard_rule(
    "a day's totals change only by the views that left its trails, in every count and sketch",
    @totals_gained_just(before, moved),
  )
}

// What a change did to the trails. The rules share this, since each pass over them takes time.
data TrailChanges {
  growth: Map<DayKey, Int> = Map(),  // in views, for each day on which it wasn't 0
  moved: Gains = Gains {},           // the figures of the views that left them
  all_saved_grew: Bool = true,
  partway_is_in_trail: Bool = true,
}

fn Traffic.trail_changes(self, before: Traffic) -> TrailChanges {
  var changes = TrailChanges {}
  _ = @trails.all_changes(before.trails, ((site_id, date, visitor), old_trail, new_trail) => {
    gained = (new_trail?.view_count() else 0) - (old_trail?.view_count() else 0)
    changes.growth.get_or_insert((site_id, date), 0) += gained
    if new_trail is not none {
      if gained <= 0 { changes.all_saved_grew = false }
    } else if old_trail is some(trail) and not before.discarded.has(site_id) {
      before.count_up_to(edit changes.moved, (site_id, date, visitor), trail, trail.view_count())
    }

    true
  })

  changes.partway_is_in_trail = @days.all_changes(before.days, ((site_id, date), _, day) => {
    if before.discarded.has(site_id) { return true }
    begun = day?.partway else return true
    key: TrailKey = (site_id, date, begun.visitor)
    trail = @trails.get(key) else return false
    if not before.moved_from(key) <= begun.views < trail.view_count() { return false }
    before.count_up_to(edit changes.moved, key, trail, begun.views)
    true
  })

  changes.growth.retain(((site_id, _), gained) => gained != 0 and not before.discarded.has(site_id))
  changes
}

fn Traffic.moved_from(self, key: TrailKey) -> Size {
  @days.get((key.0, key.1))?.moved_from(key.2) else 0
}

// Counts those of a trail's first `end` views that aren't in the totals yet.
fn Traffic.count_up_to(self, edit gains: Gains, key: TrailKey, trail: Trail, end: Int) {
  @count(edit gains, key, trail.counted_views()[@moved_from(key)..end])
}

// Whether each of these tallies was merged into its total, and no other total changed.
fn Traffic.totals_gained_just(self, before: Traffic, gains: Map<TotalKey, Tally>) -> Bool {
  var changed = 0, as_expected = 0
  _ = @totals.all_changes(before.totals, (key, old_total, new_total) => {
    if before.discarded.has(key.0) { return true }
    changed += 1
    page = @long_page_of(key) else key.3
    if key.3.size <= max_page_in_key and gains.get(with_page(key, page)) is some(gain) {
      var expected = old_total else Tally()
      expected.merge(gain)
      if new_total == expected { as_expected += 1 }
    }

    true
  })

  changed == gains.size and as_expected == gains.size
}

// How much a change added to an amount, for each day on which it wasn't 0.
fn Traffic.day_growth(self, before: Traffic, amount: fn(Day) -> Int) -> Map<DayKey, Int> {
  var grown = Map<DayKey, Int>()
  _ = @days.all_changes(before.days, (key, old_day, new_day) => {
    change = (new_day.map(day => amount(day)) else 0) - (old_day.map(day => amount(day)) else 0)
    if change != 0 and not before.discarded.has(key.0) { grown[key] = change }
    true
  })

  grown
}
