// Removes the rows of a deleted site or goal, a step at a time.
part of traffic

// A deleted site or goal whose rows haven't all been removed yet. Its key is its id.
pub data Discarded { next_step_at: Moment }
pub data DiscardedIndexes { purging: store.Due }

pub DiscardedIndexes is store.Indexes<Text, Discarded> {
  fn add_keys(edit self, _id: Text, discarded: Discarded) { @purging.add(discarded.next_step_at) }
}

// Has `purge_some` remove a deleted site's traffic, which may be too much for one change.
pub fn Traffic.discard(edit self, site_id: Str, now: Moment) {
  for key in @goals.all().under(site_id).keys() { _ = @delete_goal(key, now) }
  @discarded.insert(site_id, Discarded { next_step_at: now })
}

pub fn Traffic.purge_some(edit self, id: Str, step_size: Int = usual_step_size) {
  // List a new table here too.
  Traffic { days: _, trails: _, totals: _, discarded: _, goals: _, funnels: _, long_pages: _ } =
    self

  // The days go first, so that none is left trying to close without its trails.
  has_removed = not @days.remove_range(:under(id), step_size).is_empty()
    or @purge_some_trails(id, step_size)
    or not @totals.remove_range(:under(id), step_size).is_empty()
    or not @long_pages.remove_range(:under(id), step_size).is_empty()
    or not @funnels.remove_range(:under(id), step_size).is_empty()
  if has_removed {
    _ = @discarded.update(id, discarded => discarded.next_step_at += 1ms)
  } else {
    @discarded.remove(id)
  }
}

// Removing a trail reads it, and one can take 2 MB, so this counts views and not rows. Returns
// false if there were none.
fn Traffic.purge_some_trails(edit self, site_id: Str, step_size: Int) -> Bool {
  var keys = List<TrailKey>(), views = 0
  @walk_trails(site_id, (key, trail) => {
    keys.push(key)
    views += trail.view_count()
    views < step_size
  })

  for key in keys { @trails.remove(key) }
  not keys.is_empty()
}
