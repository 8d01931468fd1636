test "a day follows the site's clocks, and closes 24 hours after it ends" {
  berlin = Calendar.of("Europe/Berlin") else panic("that's a zone")
  date = berlin.date_of(time.parse("2027-03-27T23:00:00Z") else panic("that's a time"))
  expect "{date}" == "2027-03-28"

  // The clocks go forward that day, so it has 23 hours.
  expect berlin.closes_at(date) == time.parse("2027-03-29T22:00:00Z")
}

expect Calendar.of(each("Mars", "", "../UTC")) is none
