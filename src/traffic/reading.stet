// What a report reads, besides `each_total`. package.stet says which modules may call these.
part of traffic

// The days that had views, with both dates included.
pub fn Traffic.days_between(self, site_id: Str, from: Date, to: Date) -> Map<DayKey, Day> {
  @days.all().from((site_id, from)).through((site_id, to)).to_map()
}

// Gives each visitor's views that aren't in the day's totals yet.
pub fn Traffic.each_trail(self, site_id: Str, date: Date, take_in: fn(u64, [CountedView])) {
  day = @days.get((site_id, date))
  @walk_trails((site_id, date), ((_, _, visitor), trail) => {
    take_in(visitor, trail.counted_views()[(day?.moved_views_of(visitor) else 0)..])
    true
  })
}

// How far this total's visits got in a goal, or none if none reached the first step.
pub fn Traffic.funnel_of(self, goal: Goal, total: Total) -> Funnel? {
  (_, date, _, _, _, _) = total.key
  @funnels.get((goal.id, date, digest_of(total.key)))
}
