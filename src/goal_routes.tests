import tasks
import server/scenarios { kill, start }
import ./scenes {
  add_goal, add_server, add_site, buy_goal, post_views, put_also, set_clock, sign_up, view_of,
  with_server,
}

with scenarios

test "a goal's pages are cleaned, and goals are listed by name until they're deleted" {
  with_server(() => {
    set_clock("02T12:00")
    ann = sign_up("ann")
    (site, other_site) = (add_site(ann), add_site(ann))
    made = ann.post("{site}/goals", buy_goal)
    expect made.status() == 201
    expect made.body
      == `{"name":"buy","steps":[{"page":"/shop","below":true},`
        + `{"page":"/cart","below":false},{"page":"/thanks","below":false}],"first_date":"2027-03-01"}`
    expect ann.post("{site}/goals", buy_goal).status() == 409
    expect ann.post("{other_site}/goals", buy_goal).status() == 201

    first = add_goal(ann, site, "ask", ["/1", "/2", "/3", "/4", "https://blog.example.com"])
    kill()
    start([])
    expect ann.get("{site}/goals").json_at("goals") == "[{first.body},{made.body}]"
    expect ann.delete("{site}/goals/buy").status() == 204
    for name in ["buy", "No%20such", "a".repeat(4_000)] {
      expect ann.delete("{site}/goals/{name}").status() == 404
    }

    expect ann.get("{site}/goals").json_at("goals") == "[{first.body}]"
    expect ann.get("{other_site}/goals").json_at("goals") == "[{made.body}]"
  })
}

test "an invalid goal gets 400" {
  with_server(() => {
    ann = sign_up("ann")
    site = add_site(ann)
    for count in [0, 6] {
      expect add_goal(ann, site, "buy", ["/"; 6][..count]).status() == 400
    }

    for page in ["https://other.org/", "", "cart", "/".pad_end(2_049, 'a')] {
      expect add_goal(ann, site, "buy", ["/", page]).status() == 400
    }

    expect add_goal(ann, site, "Buy now", ["/"]).status() == 400
    for step in [`{"below":true}`, `{"page":"/","below":"yes"}`, `{"page":"/","bellow":true}`] {
      expect ann.post("{site}/goals", "\{\"name\":\"buy\",\"steps\":[{step}]}").status() == 400
    }

    expect ann.get("{site}/goals").int_at("goals.size") == 0
  })
}

fn goal_with_also(also: Str) -> Text {
  `{"name":"buy","steps":[{"page":"/cart","also":["/cart/"]},{"page":"/thanks","also":`
    + also
    + "}]}"
}

// Repeats count toward the limit of four.
const bad_lists: List<Text> = [
  `["https://other.org/"]`,
  `["/a", "/a", "/b", "/c", "/d"]`,
  `["/a", ""]`,
  `["` + "/".pad_end(2_049, 'a') + `"]`,
  `[null]`,
  `"/a"`,
  "null",
]

test "a new goal's other pages are cleaned, and shown only where any are left" {
  with_server(() => {
    ann = sign_up("ann")
    site = add_site(ann)
    for also in bad_lists {
      expect ann.post("{site}/goals", goal_with_also(also)).status() == 400
    }

    made = ann.post("{site}/goals", goal_with_also(`["/z?id=7", "/thanks/", "/a", "/z/"]`))
    expect made.status() == 201
    expect made.json_at("steps")
      == `[{"page":"/cart","below":false},{"page":"/thanks","below":false,"also":["/z","/a"]}]`
    expect ann.get("{site}/goals").json_at("goals") == "[{made.body}]"
  })
}

test "a step's other pages are cleaned and replaced, and the rest of its goal is kept" {
  with_server(() => {
    set_clock("02T12:00")
    ann = sign_up("ann")
    site = add_site(ann)
    made = ann.post("{site}/goals", buy_goal).body
    sent = ["https://www.example.com/order/done/?id=7", "/de/danke", "/order/done", "/thanks/"]
    for _ in 0..2 {
      changed = put_also(ann, site, 3, sent)
      expect changed.status() == 200 and changed.text_at("first_date") == "2027-03-01"
      expect changed.body == made.replace(`false}]`, `false,"also":["/order/done","/de/danke"]}]`)
      expect ann.get("{site}/goals").json_at("goals") == "[{changed.body}]"
    }

    expect put_also(ann, site, 3, ["/merci"]).json_at("steps.2.also") == `["/merci"]`
    expect put_also(ann, site, 3, []).body == made
  })
}

test "a change to a step gets 403 or 404 before 400, and a refusal changes nothing" {
  with_server(() => {
    (ann, guest, stranger) = (sign_up("ann"), sign_up("bo"), sign_up("cy"))
    site = add_site(ann)
    _ = ann.post("{site}/guests", `{"name":"bo"}`)
    _ = ann.post("{site}/goals", buy_goal)
    before = put_also(ann, site, 3, ["/kept"]).body
    bad_bodies: List<Text> = ["", "\{", `{}`, `{"also":[],"page":"/a"}`]
    for body in bad_bodies + bad_lists.map(also => `{"also":` + also + "}") {
      expect ann.put("{site}/goals/buy/steps/3", body).status() == 400
    }

    unknown = ["0", "4", "x", "-1", "-9223372036854775808", "9".repeat(30)].map(
      step => "buy/steps/{step}"
    ) + ["nope/steps/1", "{"a".repeat(4_000)}/steps/1"]
    for body in [`{"also":["/a"]}`, `{}`, "\{"] {
      for path in unknown { expect ann.put("{site}/goals/{path}", body).status() == 404 }
      for path in unknown + ["buy/steps/3"] {
        expect guest.put("{site}/goals/{path}", body).status() == 403
        expect stranger.put("{site}/goals/{path}", body).status() == 404
      }
    }

    expect ann.get("{site}/goals").json_at("goals") == "[{before}]"
  })
}

test "changes made at once to different steps are all kept" {
  with_server(() => {
    ann = sign_up("ann")
    site = add_site(ann)
    _ = ann.post("{site}/goals", buy_goal)
    simulate(only: [], () => {
      expect tasks.map_index(3, i => put_also(ann, site, i + 1, ["/{i}"]).status()) == [200; 3]
    })

    listed = ann.get("{site}/goals")
    for i in 0..3 {
      expect listed.json_at("goals.0.steps.{i}.also") == "[\"/{i}\"]"
    }
  })
}

test "a guest may only look at goals, and a stranger gets 404 whether or not there's one" {
  has_goal = each(false, true)
  with_server(() => {
    (ann, guest, stranger) = (sign_up("ann"), sign_up("bo"), sign_up("cy"))
    site = add_site(ann)
    _ = ann.post("{site}/guests", `{"name":"bo"}`)
    if has_goal { _ = ann.post("{site}/goals", buy_goal) }
    for (caller, status) in [(guest, 403), (stranger, 404)] {
      expect caller.post("{site}/goals", buy_goal).status() == status
      expect add_goal(caller, site, "Buy now", []).status() == status
      expect caller.delete("{site}/goals/buy").status() == status
    }

    expect guest.get("{site}/goals").int_at("goals.size") == Int(has_goal)
    expect stranger.get("{site}/goals").status() == 404
  })
}

test "of goals made at once, a site gets 20 with different names, and more once one is deleted" {
  with_server(() => {
    ann = sign_up("ann")
    site = add_site(ann)
    statuses = tasks.map_index(42, i => add_goal(ann, site, "g{i / 2}", ["/"]).status())
    expect statuses.sorted() == List.filled(20, 201) + List.filled(22, 409)
    _ = ann.delete("{site}/goals/{ann.get("{site}/goals").text_at("goals.19.name")}")
    expect add_goal(ann, site, "another", ["/"]).status() == 201
  })
}

test "a goal starts after a closed day, even if the clock is set back" {
  with_server(() => {
    ann = sign_up("ann")
    (site, quiet_site) = (add_site(ann), add_site(ann))
    _ = post_views(add_server(ann, site), [view_of("a", "01T08:00")])
    set_clock("03T00:00")
    set_clock("01T12:00")
    expect ann.post("{site}/goals", buy_goal).text_at("first_date") == "2027-03-02"
    expect ann.post("{quiet_site}/goals", buy_goal).text_at("first_date") == "2027-02-28"
  })
}

test "a goal's page can't have stray text in its host, though a report's filter can" {
  with_server(() => {
    set_clock("02T12:00")
    ann = sign_up("ann")
    (site, page) = (add_site(ann), "https://a;b.example.com/x")
    expect add_goal(ann, site, "buy", [page]).status() == 400
    expect add_goal(ann, site, "buy", ["/thanks"]).status() == 201
    expect put_also(ann, site, 1, [page]).status() == 400
    report = ann.get("{site}/report?page={page.percent_encode()}")
    expect report.status() == 200 and report.int_at("total.views") == 0
  })
}
