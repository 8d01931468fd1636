// Tests that start the server on data folders that earlier builds wrote, each in a scene at noon on
// 2 March 2027.
import server/scenarios { anonymous, kill, start }
import ./main as server
import ./scenes {
  add_server, buy_goal, log_in, post_views, put_also, rows_of, set_clock, total_of, view_of,
}

with scenarios

// Ann's site quiet.example has no views. Her example.com has one on 28 February, which has closed.
// On 2 March, `a` saw /shop at 09:00 from Google, /cart at 09:50 and /thanks at 09:55, and `b` saw
// /shop at 09:00 and /cart at 09:01.
const before_goals = embed "../test/before_goals/"
const busy_site = "/sites/548d322f67af537d83b5faa4f04779c8"
const quiet_site = "/sites/204a6e55173d92d57e0e12970386cd92"

// Ann's example.com has the goals `buy` and `copy`, which both go from /shop through /cart to
// /thanks. On 2 March, four visits got as far as /cart. One went on to /thanks, one to /order/done
// and one to both, and the last had begun at /order/done.
const before_also = embed "../test/before_also/"
const shop_site = "/sites/efaf2251aff6d99d9bcfde65f713a50e"

// Ann's example.com has the goal `any`, and a view of a 300-byte page on 28 February, which has
// closed. On 2 March it has another, and one of https://a;token=[REDACTED]. The member
// bo@example.com has a site with the guests @bo and ann, and a visit from other.org;token=abc.
const before_plain_names = embed "../test/before_plain_names/"
const anns_site = "/sites/83d63e56e79012de4fdc213c36e80f75"
const bos_site = "/sites/326327c87e957348685859fe7b0c1e9a"

fn with_old_data(old_files: [(Str, [u8])], scene: fn()) {
  paths = old_files.map(((name, _)) => "data/{name}")
  var files = List<(Str, [u8])>()
  for i, (_, bytes) in old_files { files.push((paths[i], bytes)) }
  scenarios.run(server.main, autostart: false, files: files, () => {
    set_clock("02T12:01")
    start([])
    scene()
  })
}

test "old data gives the reports that it did, and a late view still joins two of its visits" {
  with_old_data(before_goals, () => {
    (ann, path) = (log_in("ann"), "{busy_site}/report?to=2027-03-02&by=page")
    expect total_of(ann.get(path)) == "6 4 2 ~2"
    expect rows_of(ann.get(path))
      == ["/cart 2 1 0 ~2", "/shop 2 2 1 ~2", "/ 1 1 1 ~1", "/thanks 1 0 0 ~1"]

    _ = post_views(add_server(ann, busy_site), [view_of("a", "02T09:25", "/cart")])
    joined: List<Text> = ["/cart 3 0 0 ~2", "/shop 2 2 0 ~2", "/ 1 1 1 ~1", "/thanks 1 0 0 ~1"]
    expect rows_of(ann.get(path)) == joined

    kill()
    start([])
    set_clock("04T00:00")
    expect ann.get(path).json_at("is_final") == "true" and rows_of(ann.get(path)) == joined
  })
}

test "a goal starts after the days that have old views, even once they have new ones too" {
  with_old_data(before_goals, () => {
    ann = log_in("ann")
    sender = add_server(ann, busy_site)
    expect post_views(sender, [view_of("a", "02T09:25", "/cart")]).int_at("accepted") == 1
    expect ann.post("{busy_site}/goals", buy_goal).text_at("first_date") == "2027-03-03"
    expect ann.post("{quiet_site}/goals", buy_goal.replace("example.com", "quiet.example"))
        .text_at("first_date")
      == "2027-03-01"
  })
}

test "a goal counts from the day after the old views, whose own day still closes" {
  with_old_data(before_goals, () => {
    ann = log_in("ann")
    sender = add_server(ann, busy_site)
    _ = ann.post("{busy_site}/goals", buy_goal)
    expect ann.get("{busy_site}/report?goal=buy").text_at("message").contains("2027-03-03")
    set_clock("04T00:00")
    _ = post_views(sender, [view_of("a", "03T09:00", "/shop")])
    expect total_of(ann.get("{busy_site}/report?goal=buy")) == "1 1 1 ~1 [1, 0, 0] ~0"
    expect ann.get("{busy_site}/report?to=2027-03-02").json_at("is_final") == "true"
  })
}

test "goals from before steps had other pages are as they were, until a step is given some" {
  with_old_data(before_also, () => {
    ann = log_in("ann")
    rest = `"steps":[{"page":"/shop","below":true},{"page":"/cart","below":false},`
      + `{"page":"/thanks","below":false}],"first_date":"2027-03-01"}`
    expect ann.get("{shop_site}/goals").json_at("goals")
      == `[{"name":"buy",` + rest + `,{"name":"copy",` + rest + "]"
    expect total_of(ann.get("{shop_site}/report?goal=buy")) == "13 4 0 ~4 [4, 4, 2] ~2"
    expect put_also(ann, shop_site, 3, ["/order/done"]).status() == 200
    expect total_of(ann.get("{shop_site}/report?goal=buy")) == "13 4 0 ~4 [4, 4, 3] ~3"
  })
}

test "members whose names have an @ keep their logins, sites and invitations" {
  with_old_data(before_plain_names, () => {
    for name in ["bo@example.com", "@bo", "ann"] {
      expect total_of(log_in(name).get("{bos_site}/report")) == "1 1 1 ~1"
    }

    ann = log_in("ann")
    expect log_in("bo@example.com").post("{bos_site}/keys", `{"label":"new"}`).status() == 201
    expect ann.post("{anns_site}/guests", `{"name":"@bo"}`).status() == 201
    expect log_in("@bo").get("{anns_site}/report").status() == 200
  })
}

test "joining as an email address, or inviting one, doesn't tell whether it's a member's" {
  with_old_data(before_plain_names, () => {
    joined = anonymous().post("/join", `{"name":"bo@example.com","password":"a long password"}`)
    expect joined.status() == 400 and joined.text_at("error") == "bad_name"

    ann = log_in("ann")
    refusal = ann.post("{anns_site}/guests", `{"name":"bo@example.com"}`)
    expect refusal.status() == 400 and refusal.contains("join under a name without")
    for other in [`{"name":"nobody@example.com"}`, `{"name":"@nobody"}`] {
      reply = ann.post("{anns_site}/guests", other)
      expect reply.status() == 400 and reply.body == refusal.body
    }
  })
}

test "a saved name with an odd host stays, and a filter finds it" {
  with_old_data(before_plain_names, () => {
    ann = log_in("ann")
    (source, page) = ("other.org;token=abc", "https://a;token=[REDACTED]")
    for now in ["02T12:02", "04T00:00"] {
      set_clock(now)
      for filter in ["", "&source={source.percent_encode()}"] {
        expect rows_of(ann.get("{bos_site}/report?by=source{filter}"))
          == ["referral {source} 1 1 1 ~1"]
      }

      expect rows_of(ann.get("{anns_site}/report?by=page&page={page.percent_encode()}"))
        == ["{page} 1 1 1 ~1"]
    }
  })
}

test "a long page has one row, whichever build closed its days" {
  with_old_data(before_plain_names, () => {
    (ann, page) = (log_in("ann"), "/".pad_end(300, 'a'))
    for now in ["02T12:02", "04T00:00"] {
      set_clock(now)
      for query in ["by=page", "by=entry_page&page={page}", "by=page&page={page}&channel=direct"] {
        expect rows_of(ann.get("{anns_site}/report?goal=any&{query}"))[0]
          == "{page} 2 2 2 ~2 [2] ~2"
      }
    }
  })
}
