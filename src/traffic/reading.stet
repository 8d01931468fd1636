// What a report reads. package.stet says which modules may call these.
part of traffic

// The days that had views, with both dates included.
pub fn Traffic.days_between(self, site_id: Str, from: Date, to: Date) -> Map<DayKey, Day> {
  @days.all().from((site_id, from)).through((site_id, to)).to_map()
}

// Gives each visitor's views that aren't in the day's totals yet.
pub fn Traffic.each_trail(self, site_id: Str, date: Date, take_in: fn(u64, [CountedView])) {
  day = @days.get((site_id, date))
  @walk_trails((site_id, date), ((_, _, visitor), trail) => {
    take_in(visitor, trail.counted_views()[(day?.moved_views_of(visitor) else 0)..])
    true
  })
}

// Reads a day's totals at one level of detail, for one page or for all. Each comes with its stored
// key and its page, if the detail has one.
pub fn Traffic.each_total(
  self,
  site_id: Str,
  date: Date,
  detail: Detail,
  page: Str?,
  take_in: fn(TotalKey, Str?, Tally),
) {
  name = page else {
    for row in @totals.all().under((site_id, date, detail.name)) {
      key = row.key()
      long_page = @long_page_of(key)
      take_in(key, if long_page is some(whole) { whole } else { totals.page_in(key) }, row.value())
    }

    return
  }

  // Totals from before there were aliases are under the page itself, and a day may have both kinds.
  for spelling in Set.of([alias_of(name), name]) {
    for row in @totals.all().under((site_id, date, detail.name, spelling)) {
      take_in(row.key(), name, row.value())
    }
  }
}

// How far the visits got in the total with this stored key, or none if none reached the first step.
pub fn Traffic.funnel_of(self, goal: Goal, total: TotalKey) -> Funnel? {
  @funnels.get((goal.id, total.1, digest_of(total)))
}
