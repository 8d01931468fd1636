// Moves a day's views out of its trails and into its totals and funnels, a step at a time.
part of traffic

pub fn Traffic.closing_times(self) -> store.Times<DayKey> { @days.times(it => it.closing) }

// Moves some of a day's views into its totals. The day is due again if any are left.
pub fn Traffic.close_some(edit self, key: DayKey, step_size: Int = usual_step_size) {
  day = @days.get(key) else panic("a day that's due is there")
  var gains = Gains {}, emptied = List<TrailKey>(), partway: Partway? = none
  @walk_trails(key, (trail_key, trail) => {
    views = trail.counted_views()
    var moved = day.moved_views_of(trail_key.2)
    while moved < views.size and not gains.is_enough_for(step_size) {
      @count(edit gains, trail_key, views[moved..moved + 1])
      moved += 1
    }

    if moved < views.size {
      partway = Partway { visitor: trail_key.2, views: moved }
    } else {
      emptied.push(trail_key)
    }

    not gains.is_enough_for(step_size)
  })

  for trail_key in emptied { @trails.remove(trail_key) }
  for total, tally in take gains.totals { @add_to_total(total, tally) }
  for funnel_key, funnel in gains.funnels {
    @funnels.put(funnel_key, merged(@funnels.get(funnel_key), funnel))
  }

  @days.put(key, Day {
    ..day,
    in_totals: day.in_totals + gains.views,
    closing_steps: day.closing_steps + 1,
    partway,
  })
}

// What some views add to the stored figures, as they leave their trails.
data Gains {
  views: Size = 0,
  totals: Map<TotalKey, Tally> = Map(),
  funnels: Map<FunnelKey, Funnel> = Map(),
}

// A view can need three totals of its own. Goals multiply those, so they shorten the step.
fn Gains.is_enough_for(self, step_size: Int) -> Bool {
  @views >= step_size or @totals.size + @funnels.size >= 3 * step_size
}

fn Traffic.count(self, edit gains: Gains, key: TrailKey, views: [CountedView]) {
  (site_id, date, visitor) = key
  gains.views += views.size
  totals.add_views(edit gains.totals, site_id, date, visitor, views)
  @count_for_goals(edit gains.funnels, key, views)
}
