// A site's days, in its own time zone, and when each of them closes.
import time { Date }
import tzdata
import zone { Zone }

// How long a day goes on taking late views after it has ended.
const grace = 24h

pub type Calendar { zone: Zone }

// Returns none if there's no such time zone.
pub fn Calendar.of(time_zone: Str) -> Calendar? { Calendar { zone: try tzdata.load(time_zone) } }

pub fn Calendar.date_of(self, at: Moment) -> Date { @zone.to_local(at).date }

// Returns none for the last date that there is, which never ends.
pub fn Calendar.closes_at(self, date: Date) -> Moment? {
  @zone.start_of_day(try date.plus_days(1)) + grace
}

// The earliest day whose closing time hasn't come.
pub fn Calendar.first_open_date(self, now: Moment) -> Date { @date_of(now - grace) }
