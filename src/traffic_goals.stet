// The sites' goals.
part of traffic

pub type GoalKey = (Text, Text)  // the site's id, and the goal's name

// The earliest day from which on all of a site's views are still in its trails, with their times.
pub fn Traffic.first_goal_date(self, site_id: Str, calendar: Calendar, now: Moment) -> Date {
  var first = calendar.first_open_date(now)
  for ((_, date), day) in @days_from(site_id, first) {
    if not (day.is_open(now) and day.has_times) {
      first = date.plus_days(1) else panic("it isn't the year 9999")
    }
  }

  first
}

fn Traffic.days_from(self, site_id: Str, date: Date) -> List<(DayKey, Day)> {
  @days.all().under(site_id).from((site_id, date)).to_list()
}

pub fn Traffic.add_goal(edit self, key: GoalKey, take goal: Goal) {
  claim identical(self, Traffic { ..old self, goals: @goals })

  @goals.insert(key, goal)
}

// Returns false if there's no such goal.
pub fn Traffic.delete_goal(edit self, key: GoalKey) -> Bool {
  claim identical(self, Traffic { ..old self, goals: @goals })

  if not @goals.has(key) { return false }
  @goals.remove(key)
  true
}

fn Traffic.guard_goals(self, before: Traffic, edit tx: Tx) {
  starts_in_time = @goals.all_changes(before.goals, ((site_id, _), _, new_goal) => {
    goal = new_goal else return true
    @days_from(site_id, goal.first_date).all(((_, day)) => day.closing_steps == 0 and day.has_times)
  })

  tx.guard_rule("a goal starts after every day that has closed or lacks times", starts_in_time)
}
