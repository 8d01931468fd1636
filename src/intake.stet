// Turns a view as a server sent it into what's stored, or says why it's refused.
import json { Json }
import siphash
import time { Date }
import ./address
import ./calendar { Calendar }
import ./site { Site }
import ./source
import ./visits { View }

const max_visitor_size = 256

// How far ahead of ours a sender's clock may be.
const max_clock_skew = 5m

// A visitor's browser decides these texts, so none of them has a limit here, where it would refuse
// the whole batch.
pub data SentView is Json { visitor: Text?, url: Text, referrer: Text?, at: Moment? }

pub type Refusal =
  | bad_visitor
  | bad_address
  | other_site
  | address_too_long
  | in_the_future
  | day_closed
  | day_full
  | visitor_full

// `visitor` is a hash of the anonymous ID, which goes no further than this module.
pub data Arrival { date: Date, closes_at: Moment, visitor: u64, view: View }

pub fn prepare(sent: SentView, site: Site, calendar: Calendar, now: Moment) -> Arrival {
  claim if succeeds {
    // Saved sketches were made with this hash of the whole ID, so it can never change.
    sent.visitor is some(id)
      and result.visitor == siphash.siphash(site.visitor_key, id)
      and result.view.at == (sent.at else now)
      and result.view.at <= now + 5m
      and result.date == calendar.date_of(result.view.at)
      and result.closes_at == calendar.closes_at(result.date)
  }

  visitor = sent.visitor else fail Refusal.bad_visitor
  if not is_usable_id(visitor) { fail Refusal.bad_visitor }
  page = address.page_of(sent.url, site.domain) catch unusable {
    fail match unusable {
      :bad_address => Refusal.bad_address
      :other_site => Refusal.other_site
      :address_too_long => Refusal.address_too_long
    }
  }

  at = sent.at else now
  if at > now + max_clock_skew { fail Refusal.in_the_future }

  // The earliest times that JSON can hold have no date in some time zones.
  if at < Moment.epoch() { fail Refusal.day_closed }
  date = calendar.date_of(at)
  Arrival {
    date,
    closes_at: calendar.closes_at(date) else panic("it isn't the year 9999"),
    visitor: siphash.siphash(site.visitor_key, visitor),
    view: View { at, page, source: source.source_of(sent.url, sent.referrer else "", site.domain) },
  }
}

// Broken text is read as U+FFFD, so two visitors' IDs that hold it may only look the same.
fn is_usable_id(id: Str) -> Bool {
  1 <= id.size <= max_visitor_size and not id.contains("\u{fffd}")
}
