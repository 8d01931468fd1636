// These tests break the rules on sites and guests on purpose, and those on who may change a goal
// and how many there may be. The routes never do, so nothing else would notice if one were weakened
// or removed. traffic/rules.tests breaks the traffic's, and main.tests the one on a site's own
// keys.
import time { Date }
import ./goal { Goal, Step }
import ./rule_checks { broken_state_rule }
import ./site { sample_site }

// Returns whether the rules let `user_id` make this edit, when Ann has the site "s", with Cy as its
// guest and the goal "buy".
fn is_allowed(user_id: Str, make_edit: fn(edit State)) -> Bool {
  var before = State {}
  put_site(edit before, "s", "ann")
  put_guest(edit before, "s", "cy")
  add_goal(edit before, "s", "buy")
  broken_state_rule(before, user_id, Moment.epoch(), make_edit) == ""
}

fn put_site(edit state: State, id: Str, owner: Str) { state.sites.put(id, sample_site(owner)) }

fn delete(edit state: State) {
  state.sites.remove("s")
  state.traffic.discard("s", Moment.epoch())
}

test "a site's traffic is discarded when it's deleted, and only then" {
  expect not is_allowed("ann", state => state.sites.remove("s"))
  expect not is_allowed("ann", state => state.traffic.discard("s", Moment.epoch()))
}

fn put_guest(edit state: State, site_id: Str, member_id: Str) {
  state.guests.put((site_id, member_id), Guest { invited_at: Moment.epoch() })
}

test "only a site's owner changes its guests, though a guest may leave" {
  user = each("ann", "bo", "cy", "")
  expect is_allowed(user, state => put_guest(edit state, "s", "bo")) == (user == "ann")
  expect is_allowed(user, state => state.guests.remove(("s", "cy"))) == (user is "ann" | "cy")
}

test "a site has at most 100 guests" {
  expect is_allowed("ann", state => for i in 1..100 { put_guest(edit state, "s", "{i}") })
  expect not is_allowed("ann", state => for i in 1..101 { put_guest(edit state, "s", "{i}") })
}

test "only its owner adds or removes a site, and nobody edits one" {
  expect is_allowed("ann", state => delete(edit state))
  expect not is_allowed("bo", state => delete(edit state))
  expect not is_allowed("bo", state => put_site(edit state, "t", "ann"))
  expect not is_allowed("bo", state => put_site(edit state, "s", "bo"))
  expect not is_allowed("ann", state => put_site(edit state, "s", "bo"))
}

fn add_goal(edit state: State, site_id: Str, name: Str, page: Str = "/") {
  goal = Goal { id: "{name}{page}", steps: [Step { page }], first_date: Date.from_day_number(0) }
  state.traffic.add_goal((site_id, name), goal)
}

fn delete_goal(edit state: State) {
  expect state.traffic.delete_goal(("s", "buy"), Moment.epoch())
}

test "only a site's owner makes, changes or deletes a goal, and nobody replaces one" {
  user = each("ann", "bo", "cy", "")
  expect is_allowed(user, state => add_goal(edit state, "s", "new")) == (user == "ann")
  expect is_allowed(user, state => delete_goal(edit state)) == (user == "ann")
  expect is_allowed(
    user,
    state => _ = state.traffic.set_also(("s", "buy"), 0, ["/moved"], Moment.epoch()),
  ) == (user == "ann")
  expect not is_allowed(user, state => add_goal(edit state, "no site", "new"))
  expect not is_allowed(user, state => {
    delete_goal(edit state)
    add_goal(edit state, "s", "buy", "/other")
  })
}

test "a site has at most 20 goals" {
  expect is_allowed("ann", state => for i in 1..20 { add_goal(edit state, "s", "{i}") })
  expect not is_allowed("ann", state => for i in 1..21 { add_goal(edit state, "s", "{i}") })
}

test "settled_at is only set to the time of its change" {
  expect not is_allowed("", state => state.settled_at += 1ms)
}

test "a member has at most 100 sites" {
  expect is_allowed("ann", state => for i in 1..100 { put_site(edit state, "{i}", "ann") })
  expect not is_allowed("ann", state => for i in 1..101 { put_site(edit state, "{i}", "ann") })
}

test "a removed member's sites and invitations are deleted, and nobody else's are" {
  var state = State {}, tx = saved_state.fake_tx("ann", Moment.epoch())
  for owner in ["ann", "bo"] { put_site(edit state, owner, owner) }
  for (site_id, guest) in [("ann", "bo"), ("bo", "ann"), ("bo", "cy")] {
    put_guest(edit state, site_id, guest)
  }

  expect not state.remove_member(edit tx, "ann")
  expect state.sites.all().keys() == ["bo"] and state.guests.all().keys() == [("bo", "cy")]
}

// Other writers wait for each step, and a member has no say in how often they're invited.
test "a removed member's invitations are deleted 1,000 at a time" {
  var state = State {}, tx = saved_state.fake_tx("ann", Moment.epoch())
  for i in 0..2_500 { put_guest(edit state, "{i}", "ann") }
  expect state.remove_member(edit tx, "ann") and state.guests.size() == 1_500
  expect state.remove_member(edit tx, "ann") and state.guests.size() == 500
  expect not state.remove_member(edit tx, "ann") and state.guests.size() == 0
}
