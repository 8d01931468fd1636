const now = Moment.from_seconds(1_800_000_000)

fn prepared(visitor: Str = "v", at: Moment? = none, key: u8 = 0) -> Arrival {
  site = Site {
    owner: "ann",
    domain: "example.com",
    time_zone: "America/Los_Angeles",
    visitor_key: [key; 16],
  }

  prepare(SentView { visitor, url: "/a/?b", referrer: none, at }, site, site.calendar(), now)
}

expect prepared().view.at == now and prepared().view.page == "/a"
expect prepared(each("", "v".repeat(257))) fails :bad_visitor
expect prepared(at: now + 5m).view.at == now + 5m
expect prepared(at: each(now + 5m + 1us, Moment.from_ms(time.max_millis))) fails :in_the_future
expect prepared(at: Moment.from_ms(time.min_millis)) fails :day_closed

test "a visitor has one hash on all of a site's days, and another on each other site" {
  expect prepared().visitor == prepared(at: now - 24h).visitor
  expect prepared().visitor != prepared("w").visitor
  expect prepared().visitor != prepared(key: 1).visitor
}
