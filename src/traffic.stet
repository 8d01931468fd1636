// The stored traffic of every site. Only this module edits it, and package.stet says which others
// may read its figures.
//
// An open day is a trail of visits for each visitor. Closing it moves those into its totals, a few
// at a time. A report adds up both, so it's the same before, during and after.
//
// This file has the tables, and each part in traffic/ has one job that's done with them.
part traffic/days, traffic/recording, traffic/closing, traffic/purging, traffic/reading
part traffic/goals, traffic/stored_totals, traffic/rules

import codec
import sha256
import time { Date }
import server/api_keys
import server/saved_state { Tx }
import server/store
import ./calendar { Calendar }
import ./funnel { Funnel }
import ./goal { Also, Goal, steps_reached }
import ./intake { Arrival, Refusal }
import ./source { Channel, Source }
import ./tally { Tally }
import ./totals { Detail, TotalKey }
import ./visits { CountedView, Trail, View }

pub type DayKey = (Text, Date)         // the site's id, and a date in its time zone
pub type TrailKey = (Text, Date, u64)  // and a visitor's hash

// Other writers wait for each step of closing or purging, so it ends after this many views or rows.
// Larger steps of long pages can also run a small server out of memory.
const usual_step_size = 200

// About how many views' trails are asked for from the disk at a time.
const views_per_walk = 400

// A table that grows with a site's views has to be on disk, since all sites share the memory.
pub type Traffic {
  days: store.Table<DayKey, Day, store.InMemory, DayIndexes> = store.Table(),
  trails: store.Table<TrailKey, Trail, store.OnDisk> = store.Table(),
  totals: store.Table<StoredKey, Tally, store.OnDisk> = store.Table(),
  pub readonly discarded: store.Table<Text, Discarded, store.InMemory, DiscardedIndexes> =
    store.Table(),
  pub readonly goals: store.Table<GoalKey, Goal, store.InMemory, GoalIndexes> = store.Table(),
  funnels: store.Table<FunnelKey, Funnel, store.OnDisk> = store.Table(),
  long_pages: store.Table<AliasKey, Text, store.OnDisk> = store.Table(),
}

pub Traffic is store.Tables { may edit }

pub fn Traffic.new() -> Traffic { Traffic {} }

// Gives trails to `go_on`, in order, until it returns false. A walk with no limit reads dozens of
// rows ahead, and a trail can take 2 MB, so this asks for fewer at a time where they're long.
fn Traffic.walk_trails(self, under: store.Prefix<TrailKey>, go_on: fn(TrailKey, Trail) -> Bool) {
  var last: TrailKey? = none, wanted = 1
  loop {
    var found = 0, views = 0
    for row in @trails.all().under(under).after(last).limit(wanted) {
      (key, trail) = (row.key(), row.value())
      if not go_on(key, trail) { return }
      found += 1
      views += trail.view_count()
      last = key
    }

    if found < wanted { return }
    wanted = max(1, min(2 * wanted, wanted * views_per_walk / views))
  }
}
