// Adds views to their days and trails, within the quotas.
part of traffic

// A view rewrites its visitor's whole trail, and a report reads every trail of an open day. The
// quotas of views bound the time that each of those takes. The one of bytes bounds the disk
// that a day takes, and the memory for a report on it.
pub data Quotas {
  views_per_day: Int = 1_000_000,
  views_per_visitor: Int = 1_000,
  bytes_per_day: Int = 128_000_000,
}

// Returns an item for each arrival, which is none if it was accepted.
pub fn Traffic.record(
  edit self,
  site_id: Str,
  arrivals: [Arrival],
  now: Moment,
  quotas: Quotas = Quotas {},
) -> List<Refusal?> {
  claim result.size == arrivals.size
  claim every key: DayKey {
    if (old @days).row(key) is some(was) { @days.row(key) is some(day) and day.may_follow(was) }
  }

  // No day is taken over its quota, though one may be over it already if the quota was lowered.
  claim every key: DayKey {
    (@days.row(key)?.bytes else 0) <= max((old @days).row(key)?.bytes else 0, quotas.bytes_per_day)
  }

  // Views that are refused, for whatever reason, don't so much as put a row back.
  claim if result.all(outcome => outcome is not none) {
    identical(@days, old @days) and identical(@trails, old @trails)
  }

  // Each row is read once and written at most once, however many of these views it gets.
  var days = Map<Date, Day>(), trails = Map<(Date, u64), Trail>(), outcomes = List<Refusal?>()
  var grown_days = Set<Date>(), grown_trails = Set<(Date, u64)>()
  for arrival in arrivals {
    invariant if outcomes.all(each => each is not none) {
      grown_days.is_empty() and grown_trails.is_empty()
    }

    invariant every changed, now_is in days {
      if @days.row((site_id, changed)) is some(was) { now_is.may_follow(was) }
    }

    invariant every changed, now_is in days {
      now_is.bytes <= max(@days.row((site_id, changed))?.bytes else 0, quotas.bytes_per_day)
    }

    Arrival { date, closes_at, visitor, view } = arrival
    edit day = days.get_or_insert_by(date, () => @days.get((site_id, date))
      else Day { closes_at, has_times: true })
    edit trail = trails.get_or_insert_by(
      (date, visitor),
      () => @trails.get((site_id, date, visitor)) else Trail(),
    )
    outcome = admit(edit day, edit trail, view, now, quotas)
    if outcome is none {
      grown_days.add(date)
      grown_trails.add((date, visitor))
    }

    outcomes.push(outcome)
  }

  for date, day in days {
    if grown_days.has(date) { @days.put((site_id, date), day) }
  }

  for (date, visitor), trail in trails {
    if grown_trails.has((date, visitor)) { @trails.put((site_id, date, visitor), trail) }
  }

  outcomes
}

fn admit(edit day: Day, edit trail: Trail, view: View, now: Moment, quotas: Quotas) -> Refusal? {
  // A view that's accepted is counted once, and one that's refused changes nothing.
  spec added = if result is none { 1 } else { 0 }
  spec its_bytes = view.page.size + view.source.name.size
  claim day.views == (old day).views + added
  claim day.bytes == (old day).bytes + added * its_bytes
  claim trail.view_count() == (old trail).view_count() + added
  claim day == Day { ..old day, views: day.views, bytes: day.bytes }
  claim if result is not none { day == old day and identical(trail, old trail) }

  // It's accepted exactly when its day is open and has room for it.
  spec is_open = now < (old day).closes_at and (old day).closing_steps == 0
  spec has_room = (old day).views < quotas.views_per_day
    and (old day).bytes + its_bytes <= quotas.bytes_per_day
    and (old trail).view_count() < quotas.views_per_visitor
  claim (result is none) == (is_open and has_room)

  if not day.is_open(now) { return :day_closed }
  if day.views >= quotas.views_per_day { return :day_full }
  if day.bytes + view.size() > quotas.bytes_per_day { return :day_full }
  if trail.view_count() >= quotas.views_per_visitor { return :visitor_full }
  day.views += 1
  day.bytes += view.size()
  trail.add(view)
  none
}
