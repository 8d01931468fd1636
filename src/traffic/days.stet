// A site's day, and how far its closing has got.
part of traffic

// A day on which a site had views. Closing has moved `in_totals` of them into its totals, in
// `closing_steps` steps.
pub data Day {
  views: Size = 0,
  closes_at: Moment,
  in_totals: Size = 0,
  closing_steps: Size = 0,
  bytes: Size = 0,  // This leaves out views that were saved before there was a quota of bytes.
  has_times: Bool = false,  // This is false if it has views from before there were goals.
  partway: Partway? = none,
} where in_totals <= views

// A trail that closing has begun on. Its first `views` counted views are in the totals already, but
// it stays as it is until they all are, since a goal needs the whole of a visit.
pub data Partway { visitor: u64, views: Size }

// How far a day's closing has got. It never goes back, even if the clock does.
pub type Stage = pending | under_way | finished

pub fn Day.stage(self) -> Stage {
  if @closing_steps == 0 { return :pending }
  if @in_totals < @views { :under_way } else { :finished }
}

// Whether it takes views. It stops at its closing time, even if the job that closes it is late.
pub fn Day.is_open(self, now: Moment) -> Bool { @stage() is :pending and now < @closes_at }

// How many of the views in this visitor's trail are in the totals already.
fn Day.moved_views_of(self, visitor: u64) -> Size {
  if @partway is some(begun) and begun.visitor == visitor { begun.views } else { 0 }
}

// A job's step has to change the time at which its row is due, so each one adds a millisecond.
fn Day.next_step_at(self) -> Moment { @closes_at + 1ms * @closing_steps }

pub data DayIndexes { closing: store.Due }

pub DayIndexes is store.Indexes<DayKey, Day> {
  fn add_keys(edit self, _key: DayKey, day: Day) {
    // A day first falls due at its closing time, and stays due while any view is left in a trail.
    claim every at: Moment {
      if @closing.index.has(at) and not (old self).closing.index.has(at) { at >= day.closes_at }
    }

    claim if day.views > 0 and day.in_totals == 0 and day.closing_steps == 0 {
      @closing.index.has(day.closes_at)
    }

    claim if day.in_totals < day.views {
      any at: Moment { @closing.index.has(at) }
    }

    if day.stage() is not :finished { @closing.add(day.next_step_at()) }
  }
}
