// A site's day, and how far its closing has got.
part of traffic

// A day on which a site had views. `in_totals` of them have moved into its totals.
pub data Day {
  views: Size = 0,
  closes_at: Moment,
  in_totals: Size = 0,
  closing_steps: Size = 0,
  bytes: Size = 0,  // This leaves out views that were saved before there was a quota of bytes.
  has_times: Bool = false,  // This is false if it has views from before there were goals.
  partway: Partway? = none,
} where in_totals <= views

// A trail that closing has begun on. Its first `views` counted views are in the totals already, but
// it stays as it is until they all are, since a goal needs the whole of a visit.
pub data Partway { visitor: u64, views: Size }

fn Day.moved_from(self, visitor: u64) -> Size {
  if @partway is some(begun) and begun.visitor == visitor { begun.views } else { 0 }
}

// A day that has begun to close stays closed, even if the clock is set back.
pub fn Day.is_open(self, now: Moment) -> Bool { @closing_steps == 0 and now < @closes_at }

pub data DayIndexes { closing: store.Due }

pub DayIndexes is store.Indexes<DayKey, Day> {
  fn add_keys(edit self, _key: DayKey, day: Day) {
    // A day first falls due at its closing time, and stays due while any view is left in a trail.
    claim every at: Moment {
      if @closing.index.has(at) and not (old self).closing.index.has(at) { at >= day.closes_at }
    }

    claim if day.views > 0 and day.in_totals == 0 and day.closing_steps == 0 {
      @closing.index.has(day.closes_at)
    }

    claim if day.in_totals < day.views {
      any at: Moment { @closing.index.has(at) }
    }

    // A step has to change its row's time.
    if day.in_totals < day.views { @closing.add(day.closes_at + 1ms * day.closing_steps) }
  }
}
