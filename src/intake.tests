import ./site { sample_site }

const now = Moment.from_seconds(1_800_000_000)
const usual_key: [u8; 16] = [0, 1, 2, 3, 4, 5, 6, 7, 8, 9, 10, 11, 12, 13, 14, 15]

fn prepared(visitor: Str = "v", at: Moment? = none, key: [u8; 16] = usual_key) -> Arrival {
  site = sample_site(time_zone: "America/Los_Angeles", visitor_key: key)
  prepare(SentView { visitor, url: "/a/?b", referrer: none, at }, site, site.calendar(), now)
}

expect prepared().view.at == now and prepared().view.page == "/a"
expect prepared(each("", "v".repeat(257), "a\u{fffd}b")) fails :bad_visitor
expect prepared(at: now + 5m).view.at == now + 5m
expect prepared(at: each(now + 5m + 1us, Moment.from_ms(time.max_millis))) fails :in_the_future
expect prepared(at: Moment.from_ms(time.min_millis)) fails :day_closed

test "a visitor has one hash on all of a site's days, and another on each other site" {
  expect prepared().visitor == prepared(at: now - 24h).visitor
  expect prepared().visitor != prepared("w").visitor
  expect prepared().visitor != prepared(key: [1; 16]).visitor
}

test "every byte of an ID tells visitors apart" {
  at = each(0..256)
  other = "a".repeat(at) + "A" + "a".repeat(255 - at)
  expect prepared(other).visitor != prepared("a".repeat(256)).visitor
}

// With another hash, everyone in a saved sketch would be counted again when they came back. These
// values are from a separate implementation of SipHash-2-4.
test "an ID's hash never changes" {
  expect prepared("v").visitor == 0x64c4_91ed_ae1d_b63d
  expect prepared(" Visitor é ").visitor == 0x8d09_4861_464b_f53f
  expect prepared("0123456789abcdef".repeat(16)).visitor == 0x0d92_54f7_ac13_5a98
}
