test "a day follows the site's clocks, and closes 24 hours after it ends" {
  berlin = Calendar.of("Europe/Berlin") else panic("that's a zone")
  date = berlin.date_of(time.parse("2027-03-27T23:00:00Z") else panic("that's a time"))
  expect "{date}" == "2027-03-28"

  // The clocks go forward that day, so it has 23 hours.
  expect berlin.closes_at(date) == time.parse("2027-03-29T22:00:00Z")
}

expect Calendar.of(each("Mars", "", "../UTC")) is none

type SecondOf2027 = Int where 0 <= it < 365 * 86_400

// Santiago's clocks change at midnight, and Lord Howe's by half an hour.
test "every view's day closes 24 to 49 hours after it" (second: SecondOf2027) {
  name = each("UTC", "America/Santiago", "Australia/Lord_Howe", "Pacific/Kiritimati")
  calendar = Calendar.of(name) else panic("that's a zone")
  at = (time.parse("2027-01-01T00:00:00Z") else panic("that's a time")) + 1s * second
  expect calendar.closes_at(calendar.date_of(at)) is some(end) and at + 24h < end <= at + 49h
}

test "the first open day follows the last that has closed, all through a year of clock changes" {
  time_zone = each("UTC", "Europe/Berlin", "America/Santiago", "America/Havana")
  calendar = Calendar.of(time_zone) else panic("it's known")
  for number in 20_820..21_185 {
    closes_at = calendar.closes_at(Date.from_day_number(number)) else panic("it ends")
    expect calendar.first_open_date(closes_at - 1us).day_number() == number
    expect calendar.first_open_date(closes_at).day_number() == number + 1
  }
}
