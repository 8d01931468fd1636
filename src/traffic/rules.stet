// The rules that every change to the traffic or the goals has to follow. `State.rules` calls each
// of the three pub functions. In all of these, `self` is the traffic after the change.
part of traffic

const max_goals_per_site = 20

// This one is proved of every route and job, as well as checked.
pub fn Traffic.keeps_days_closed(self, before: Traffic) -> Bool {
  @days.all_changes(before.days, (_, old_day, new_day) => {
    (some(was), some(day)) = (old_day, new_day) else return true
    day.may_follow(was)
  })
}

// A day keeps its closing time. Once it has begun to close, it stays closed with the same views.
fn Day.may_follow(self, was: Day) -> Bool {
  @closes_at == was.closes_at
    and @closing_steps >= was.closing_steps
    and (was.closing_steps == 0 or @views == was.views)
}

// Who may make a change. `owner_of` gives a site's owner, as it was before the change.
pub fn Traffic.guard_authors(self, before: Traffic, edit tx: Tx, owner_of: fn(Str) -> Text?) {
  by_own_key = @days.all_changes(before.days, ((site_id, _), old_day, new_day) => {
    (new_day?.views else 0) <= (old_day?.views else 0) or is_made_by_key_of(tx, site_id)
  })

  tx.guard_rule("only one of a site's own keys adds views to it", by_own_key)
  by_owner =
    @goals.all_changes(before.goals, ((site_id, _), _, _) => owner_of(site_id) == tx.user_id)
  tx.guard_rule("only a site's owner makes, changes or deletes a goal", by_owner)
}

// The library names a key's caller "key:" and its id, and no member has such an id.
fn is_made_by_key_of(tx: Tx, site_id: Str) -> Bool {
  key_id = tx.caller_id.strip_prefix("key:") else return false
  api_keys.list(tx.members, :team(site_id)).any(key => key.id == key_id and not key.revoked)
}

// What a change may do, whoever makes it. A discarded site's or goal's rows may be purged.
pub fn Traffic.guard_rules(self, before: Traffic, edit tx: Tx) {
  // A new table needs rules too.
  Traffic { days: _, trails: _, totals: _, discarded: _, goals: _, funnels: _, long_pages: _ } =
    self
  @guard_days(before, edit tx)
  @guard_goals(before, edit tx)
  @guard_goal_edits(before, edit tx)

  // The stored figures have to gain just the views that left the trails. Those are counted as the
  // trails are checked, since another pass would read them from the disk again.
  var moved = Gains {}
  @guard_trails(before, edit moved, edit tx)
  @guard_partway(before, edit moved, edit tx)
  @guard_totals(before, moved.totals, edit tx)
  @guard_aliases(before, edit tx)
  @guard_funnels(before, moved.funnels, edit tx)
}

fn Traffic.guard_days(self, before: Traffic, edit tx: Tx) {
  only_while_open = @days.all_changes(before.days, ((site_id, _), old_day, new_day) => {
    if before.discarded.has(site_id) { return true }
    old_views = old_day?.views else 0
    new_day is some(day)
      and (day.views == old_views or (day.views > old_views and (old_day else day).is_open(tx.now)))
  })

  tx.guard_rule("a day gains views only while it's open, and never loses any", only_while_open)

  closes_on_time = @days.all_changes(before.days, (_, old_day, new_day) => {
    day = new_day else return true
    if day.stage() is :pending { return day.in_totals == 0 }
    old_day?.stage() is some(:under_way | :finished) or tx.now >= day.closes_at
  })

  tx.guard_rule("a day doesn't begin to close before its time", closes_on_time)
}

// The rules for making and deleting goals.
fn Traffic.guard_goals(self, before: Traffic, edit tx: Tx) {
  starts_in_time = @goals.all_changes(before.goals, ((site_id, _), old_goal, new_goal) => {
    (none, some(goal)) = (old_goal, new_goal) else return true
    @days_from(site_id, goal.first_date)
      .all(((_, day)) => day.stage() is :pending and day.has_times)
  })

  tx.guard_rule("a goal starts after every day that has closed or lacks times", starts_in_time)
  goes_with_goal = @goals.all_changes(before.goals, (_, old_goal, new_goal) => {
    was = old_goal else return true
    new_goal?.id == was.id or @discarded.has(was.id)
  })
    and @discarded.all_changes(before.discarded, (id, _, _) => {
      @goals.count_by(it => it.id, id) == 0 and @goals.count_under(id) == 0
    })

  tx.guard_rule("a goal is discarded when it or its site is deleted, and only then", goes_with_goal)
  few_enough = @goals.all_changes(before.goals, ((site_id, _), _, _) => {
    @goals.count_under(site_id) <= max_goals_per_site
  })

  tx.guard_rule("a site has at most 20 goals", few_enough, message: "The site has too many goals.")
}

fn Traffic.guard_goal_edits(self, before: Traffic, edit tx: Tx) {
  only_also = @goals.all_changes(before.goals, (_, old_goal, new_goal) => {
    (some(was), some(goal)) = (old_goal, new_goal) else return true
    goal.may_follow(was)
  })

  tx.guard_rule("a goal changes only in its steps' other pages", only_also)
  reaches_open_days = @goals.all_changes(before.goals, ((site_id, _), old_goal, new_goal) => {
    (some(was), some(goal)) = (old_goal, new_goal) else return true
    @days_from(site_id, goal.first_date).all((((_, date), day)) => {
      if day.is_open(tx.now) { return goal.steps_on(date) == goal.steps }
      day.stage() is :finished or goal.steps_on(date) == was.steps_on(date)
    })
  })

  tx.guard_rule("a change to a step reaches every open day, and no closed one", reaches_open_days)
}

// Adds to `moved` the views of each trail that the change removed.
fn Traffic.guard_trails(self, before: Traffic, edit moved: Gains, edit tx: Tx) {
  var growth = Map<DayKey, Int>(), all_saved_grew = true
  _ = @trails.all_changes(before.trails, ((site_id, date, visitor), old_trail, new_trail) => {
    gained = (new_trail?.view_count() else 0) - (old_trail?.view_count() else 0)
    growth.get_or_insert((site_id, date), 0) += gained
    if new_trail is not none {
      if gained <= 0 { all_saved_grew = false }
    } else if old_trail is some(trail) and not before.discarded.has(site_id) {
      before.count_up_to(edit moved, (site_id, date, visitor), trail, trail.view_count())
    }

    true
  })

  growth.retain(((site_id, _), gained) => gained != 0 and not before.discarded.has(site_id))
  tx.guard_rule(
    "each of a day's views is in one of its visits, or else in its totals",
    growth == @day_growth(before, day => day.views - day.in_totals + (day.partway?.views else 0)),
  )

  // So a closed day's trails can only be removed, and none is left empty to keep a visitor's hash.
  tx.guard_rule("a trail is saved only when it gains views", all_saved_grew)
}

// Adds to `moved` the views that the change took from each trail that it left partway.
fn Traffic.guard_partway(self, before: Traffic, edit moved: Gains, edit tx: Tx) {
  goes_forward = @days.all_changes(before.days, ((site_id, date), _, day) => {
    if before.discarded.has(site_id) { return true }
    begun = day?.partway else return true
    key: TrailKey = (site_id, date, begun.visitor)
    trail = @trails.get(key) else return false
    if not before.first_unmoved(key) <= begun.views < trail.view_count() { return false }
    before.count_up_to(edit moved, key, trail, begun.views)
    true
  })

  tx.guard_rule("closing only goes forward through a trail that's there", goes_forward)
}

// The position of the first of a trail's counted views that isn't in the totals yet.
fn Traffic.first_unmoved(self, key: TrailKey) -> Size {
  @days.get((key.0, key.1))?.moved_views_of(key.2) else 0
}

// Counts those of a trail's first `end` views that aren't in the totals yet.
fn Traffic.count_up_to(self, edit gains: Gains, key: TrailKey, trail: Trail, end: Int) {
  @count(edit gains, key, trail.counted_views()[@first_unmoved(key)..end])
}

fn Traffic.guard_totals(self, before: Traffic, moved: Map<TotalKey, Tally>, edit tx: Tx) {
  var taken = Map<DayKey, Int>()
  for key, tally in moved {
    if key.is_whole_day() { taken[(key.site_id, key.date)] = tally.views }
  }

  tx.guard_rule(
    "a day's totals change only by taking views from its trails",
    taken == @day_growth(before, day => day.in_totals),
  )
  tx.guard_rule(
    "a day's totals change only by the views that left its trails, in every count and sketch",
    @totals_gained_just(before, moved),
  )
}

// Whether each of these tallies was merged into its total, and no other total changed.
fn Traffic.totals_gained_just(self, before: Traffic, gains: Map<TotalKey, Tally>) -> Bool {
  var changed = 0, as_expected = 0
  _ = @totals.all_changes(before.totals, (key, old_total, new_total) => {
    if before.discarded.has(key.0) { return true }
    changed += 1
    if @total_saved_as(key) is some(total) and gains.get(total) is some(gain) {
      var expected = old_total else Tally()
      expected.merge(gain)
      if new_total == expected { as_expected += 1 }
    }

    true
  })

  changed == gains.size and as_expected == gains.size
}

// How much a change added to an amount, for each day on which it wasn't 0.
fn Traffic.day_growth(self, before: Traffic, amount: fn(Day) -> Int) -> Map<DayKey, Int> {
  var grown = Map<DayKey, Int>()
  _ = @days.all_changes(before.days, (key, old_day, new_day) => {
    change = (new_day.map(day => amount(day)) else 0) - (old_day.map(day => amount(day)) else 0)
    if change != 0 and not before.discarded.has(key.0) { grown[key] = change }
    true
  })

  grown
}

fn Traffic.guard_aliases(self, before: Traffic, edit tx: Tx) {
  stay_true = @long_pages.all_changes(before.long_pages, ((site_id, _, alias), _, page) => {
    before.discarded.has(site_id) or (page is some(name) and alias_of(name) == alias)
  })

  tx.guard_rule("an alias always stands for its own page", stay_true)
}

fn Traffic.guard_funnels(self, before: Traffic, gains: Map<FunnelKey, Funnel>, edit tx: Tx) {
  var changed = 0
  as_expected = @funnels.all_changes(before.funnels, (key, old_funnel, new_funnel) => {
    if before.discarded.has(key.0) { return new_funnel is none }
    changed += 1
    gains.get(key) is some(gain) and new_funnel == merged(old_funnel, gain)
  })

  tx.guard_rule(
    "a goal's funnels change only by the visits that left its days' trails",
    as_expected and changed == gains.size,
  )
}
