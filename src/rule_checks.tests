// Runs the store's rules on a change, with no server.
import server/saved_state { Tx }
import ./state { State }
import ./traffic { Traffic }

// Returns the first of all the rules that `user_id` would break by this edit, or "".
pub fn broken_state_rule(
  before: State,
  user_id: Str,
  now: Moment,
  make_edit: fn(edit State),
) -> Text {
  var after = copy before
  make_edit(edit after)
  first_broken(user_id, now, tx => saved_state.run_rules(before, after, edit tx))
}

// The same for just `Traffic.guard_rules`, which need no site, owner or key.
pub fn broken_rule(before: Traffic, now: Moment, make_edit: fn(edit Traffic)) -> Text {
  var after = copy before
  make_edit(edit after)
  first_broken("", now, tx => after.guard_rules(before, edit tx))
}

// Makes an edit for good, which has to break none of those.
pub fn make_change(edit traffic: Traffic, now: Moment, make_edit: fn(edit Traffic)) {
  expect broken_rule(copy traffic, now, after => {
    make_edit(edit after)
    traffic = copy after
  }) == ""
}

fn first_broken(user_id: Str, now: Moment, run_rules: fn(edit Tx)) -> Text {
  var tx = saved_state.fake_tx(user_id, now)
  run_rules(edit tx)
  tx.broken_rule.map(rule => "{rule.text()}") else ""
}
