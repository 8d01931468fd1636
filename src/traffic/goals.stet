// The sites' goals, and their figures.
//
// Nothing is saved for a goal while a day is open, since the day's trails say how far each visit
// got. Closing moves that into the goal's funnels, in the same steps as it fills the totals.
part of traffic

pub type GoalKey = (Text, Text)  // the site's id, and the goal's name

// The goal's id, the date, and a digest of the stored key of the total that the funnel goes with.
type FunnelKey = (Text, Date, Digest)
type Digest = [u8; 32]

// This is part of the stored keys, so it can't change. Only the last part may hold a space.
fn digest_of(total: StoredKey) -> Digest {
  (_, _, detail, alias, source, channel) = total
  sha256.sha256("{detail} {alias} {channel} {source}")
}

pub data GoalIndexes { id: store.Index<Text> }

pub GoalIndexes is store.Indexes<GoalKey, Goal> {
  fn add_keys(edit self, _key: GoalKey, goal: Goal) { @id.add_unique(goal.id) }
}

// The earliest day from which on all of a site's views are still in its trails, with their times.
pub fn Traffic.first_goal_date(self, site_id: Str, calendar: Calendar, now: Moment) -> Date {
  var first = calendar.first_open_date(now)
  for ((_, date), day) in @days_from(site_id, first) {
    if not (day.is_open(now) and day.has_times) {
      first = date.plus_days(1) else panic("it isn't the year 9999")
    }
  }

  first
}

fn Traffic.days_from(self, site_id: Str, date: Date) -> List<(DayKey, Day)> {
  @days.all().under(site_id).from((site_id, date)).to_list()
}

pub fn Traffic.add_goal(edit self, key: GoalKey, take goal: Goal) {
  claim identical(self, Traffic { ..old self, goals: @goals })

  @goals.insert(key, goal)
}

// Replaces a step's other pages, for the days that are still open. Returns the changed goal.
pub fn Traffic.set_also(edit self, key: GoalKey, index: Size, also: Also, now: Moment) -> Goal {
  claim identical(self, Traffic { ..old self, goals: @goals })
  claim every other: GoalKey {
    other == key or identical(@goals.row(other), (old @goals).row(other))
  }

  goal = @goals.get(key) else panic("the caller found the goal")
  closing = @days_from(key.0, goal.first_date)
    .filter(((_, day)) => not day.is_open(now) and day.stage() is not :finished)
  changed = goal.with_also(index, also, closing.map((((_, date), _)) => date))
  @goals.put(key, changed)
  changed
}

// Has `purge_some` remove its funnels. Returns false if there's no such goal.
pub fn Traffic.delete_goal(edit self, key: GoalKey, now: Moment) -> Bool {
  claim identical(self, Traffic { ..old self, goals: @goals, discarded: @discarded })

  goal = @goals.get(key) else return false
  @goals.remove(key)
  @discarded.insert(goal.id, Discarded { next_step_at: now })
  true
}

// Counts the visits that begin with these views, for each goal that covers their day, under their
// entry pages and sources.
fn Traffic.count_for_goals(
  self,
  edit funnels: Map<FunnelKey, Funnel>,
  key: TrailKey,
  views: [CountedView],
) {
  (site_id, date, visitor) = key
  for view in views {
    if view.part is :later { continue }
    var digests = List<Digest>()  // The goals share these, and many visits need none.
    for row in @goals.all().under(site_id) {
      goal = row.value()
      if date < goal.first_date { continue }
      reached = steps_reached(goal.steps_on(date), view.visit.timed_views())
      if reached == 0 { continue }
      if digests.is_empty() {
        digests = stored_keys_of(site_id, date, view).map(total => digest_of(total))
      }

      for digest in digests {
        edit funnel = funnels.get_or_insert_by((goal.id, date, digest), () => Funnel(goal.steps))
        funnel.count(visitor, reached)
      }
    }
  }
}

fn merged(take stored: Funnel?, gain: Funnel) -> Funnel {
  var funnel = stored else return gain
  funnel.merge(gain)
  funnel
}
