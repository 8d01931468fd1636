import tasks
import server/scenarios { kill, start }
import ./scenes {
  add_goal, add_server, add_site, buy_goal, post_views, set_clock, sign_up, view_of, with_server,
}

with scenarios

test "a goal's pages are cleaned, and goals are listed by name until they're deleted" {
  with_server(() => {
    set_clock("02T12:00")
    ann = sign_up("ann")
    (site, other_site) = (add_site(ann), add_site(ann))
    made = ann.post("{site}/goals", buy_goal)
    expect made.status() == 201
    expect made.body
      == `{"name":"buy","steps":[{"page":"/shop","below":true},`
        + `{"page":"/cart","below":false},{"page":"/thanks","below":false}],"first_date":"2027-03-01"}`
    expect ann.post("{site}/goals", buy_goal).status() == 409
    expect ann.post("{other_site}/goals", buy_goal).status() == 201

    first = add_goal(ann, site, "ask", ["/1", "/2", "/3", "/4", "https://blog.example.com"])
    kill()
    start([])
    expect ann.get("{site}/goals").json_at("goals") == "[{first.body},{made.body}]"
    expect ann.delete("{site}/goals/buy").status() == 204
    for name in ["buy", "No%20such", "a".repeat(4_000)] {
      expect ann.delete("{site}/goals/{name}").status() == 404
    }

    expect ann.get("{site}/goals").json_at("goals") == "[{first.body}]"
    expect ann.get("{other_site}/goals").json_at("goals") == "[{made.body}]"
  })
}

test "an invalid goal gets 400" {
  with_server(() => {
    ann = sign_up("ann")
    site = add_site(ann)
    for count in [0, 6] {
      expect add_goal(ann, site, "buy", ["/"; 6][..count]).status() == 400
    }

    for page in ["https://other.org/", "", "cart", "/".pad_end(2_049, 'a')] {
      expect add_goal(ann, site, "buy", ["/", page]).status() == 400
    }

    expect add_goal(ann, site, "Buy now", ["/"]).status() == 400
    for step in [`{"below":true}`, `{"page":"/","below":"yes"}`, `{"page":"/","bellow":true}`] {
      expect ann.post("{site}/goals", "\{\"name\":\"buy\",\"steps\":[{step}]}").status() == 400
    }

    expect ann.get("{site}/goals").int_at("goals.size") == 0
  })
}

fn goal_with_also(also: Str) -> Text {
  `{"name":"buy","steps":[{"page":"/cart","also":["/cart/"]},{"page":"/thanks","also":`
    + also
    + "}]}"
}

// Repeats count toward the limit of four.
const bad_lists: List<Text> = [
  `["https://other.org/"]`,
  `["/a", "/a", "/b", "/c", "/d"]`,
  `["/a", ""]`,
  `["` + "/".pad_end(2_049, 'a') + `"]`,
  `[null]`,
  `"/a"`,
  "null",
]

test "a new goal's other pages are cleaned, and shown only where any are left" {
  with_server(() => {
    ann = sign_up("ann")
    site = add_site(ann)
    for also in bad_lists {
      expect ann.post("{site}/goals", goal_with_also(also)).status() == 400
    }

    made = ann.post("{site}/goals", goal_with_also(`["/z?id=7", "/thanks/", "/a", "/z/"]`))
    expect made.status() == 201
    expect made.json_at("steps")
      == `[{"page":"/cart","below":false},{"page":"/thanks","below":false,"also":["/z","/a"]}]`
    expect ann.get("{site}/goals").json_at("goals") == "[{made.body}]"
  })
}

test "a guest may only look at goals, and a stranger gets 404 whether or not there's one" {
  has_goal = each(false, true)
  with_server(() => {
    (ann, guest, stranger) = (sign_up("ann"), sign_up("bo"), sign_up("cy"))
    site = add_site(ann)
    _ = ann.post("{site}/guests", `{"name":"bo"}`)
    if has_goal { _ = ann.post("{site}/goals", buy_goal) }
    for (caller, status) in [(guest, 403), (stranger, 404)] {
      expect caller.post("{site}/goals", buy_goal).status() == status
      expect add_goal(caller, site, "Buy now", []).status() == status
      expect caller.delete("{site}/goals/buy").status() == status
    }

    expect guest.get("{site}/goals").int_at("goals.size") == Int(has_goal)
    expect stranger.get("{site}/goals").status() == 404
  })
}

test "of goals made at once, a site gets 20 with different names, and more once one is deleted" {
  with_server(() => {
    ann = sign_up("ann")
    site = add_site(ann)
    statuses = tasks.map_index(42, i => add_goal(ann, site, "g{i / 2}", ["/"]).status())
    expect statuses.sorted() == List.filled(20, 201) + List.filled(22, 409)
    _ = ann.delete("{site}/goals/{ann.get("{site}/goals").text_at("goals.19.name")}")
    expect add_goal(ann, site, "another", ["/"]).status() == 201
  })
}

test "a goal starts after a closed day, even if the clock is set back" {
  with_server(() => {
    ann = sign_up("ann")
    (site, quiet_site) = (add_site(ann), add_site(ann))
    _ = post_views(add_server(ann, site), [view_of("a", "01T08:00")])
    set_clock("03T00:00")
    set_clock("01T12:00")
    expect ann.post("{site}/goals", buy_goal).text_at("first_date") == "2027-03-02"
    expect ann.post("{quiet_site}/goals", buy_goal).text_at("first_date") == "2027-02-28"
  })
}
