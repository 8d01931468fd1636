// Tests of reports on a goal, through the running server.
import codec
import tasks
import server/scenarios {
  Reply, TestClient, becomes_true, consistently, count_files_containing, kill, move_clock,
  set_disk_fault, start, wait,
}
import ./scenes {
  add_goal, add_server, add_site, buy_goal, post_views, put_also, rows_of, set_clock, sign_up,
  total_of, view_of, with_server,
}

with scenarios

const google = "https://google.com/"

data Shop { owner: TestClient, site: Text, server: TestClient }

// Begins at noon on 2 March, with no goal yet.
fn with_shop(scene: fn(Shop)) {
  with_server(() => {
    set_clock("02T12:00")
    scene(open_shop())
  })
}

fn open_shop() -> Shop {
  owner = sign_up("ann")
  site = add_site(owner)
  Shop { owner, site, server: add_server(owner, site) }
}

fn Shop.make_goal(self) -> Reply { @owner.post("{@site}/goals", buy_goal) }
fn Shop.report(self, query: Str = "") -> Reply { @owner.get("{@site}/report?goal=buy&{query}") }

fn Shop.set_also(self, step: Int, pages: [Str]) {
  expect put_also(@owner, @site, step, pages).status() == 200
}

fn Shop.post(self, views: [Text]) {
  expect post_views(@server, views).int_at("accepted") == views.size
}

fn purchase(visitor: Str, day: Str) -> List<Text> {
  [
    view_of(visitor, "{day}T09:00", "/shop"),
    view_of(visitor, "{day}T09:01", "/cart"),
    view_of(visitor, "{day}T09:02", "/thanks"),
  ]
}

test "a goal counts visits that were posted before it, under their sources and entry pages" {
  with_shop(shop => {
    shop.post([
      view_of("a", "02T09:00", "/shop/hats", google),
      view_of("a", "02T09:05", "/cart"),
      view_of("a", "02T09:10", "/thanks"),
      view_of("a", "02T09:11", "/thanks"),
      view_of("b", "02T09:00", "/cart"),
      view_of("b", "02T09:05", "/shop"),
      view_of("b", "02T09:10", "/thanks"),
      view_of("c", "02T09:00", "/shopping"),
      view_of("c", "02T09:01", "https://blog.example.com/shop"),
      view_of("c", "02T09:02", "/cart"),
      view_of("c", "02T09:03", "/thanks"),
    ])

    shop.post(["/thanks", "/cart", "/shop"].map(page => view_of("d", "02T09:00", page, google)))
    _ = shop.make_goal()
    expect shop.report().contains(
      `"reached":[3,2,2],"conversions":2,"conversion_rate":0.5000,`
        + `"unique_converters":{"estimate":2,"standard_error":0.016}}`
    )
    expect total_of(shop.report()) == "14 4 0 ~4 [3, 2, 2] ~2"
    expect rows_of(shop.report("by=source"))
      == ["search google 7 2 0 ~2 [2, 2, 2] ~2", "direct (direct) 7 2 0 ~2 [1, 0, 0] ~0"]
    expect rows_of(shop.report("by=entry_page")) == [
      "/cart 4 2 0 ~4 [2, 1, 1] ~1",
      "/shop/hats 1 1 0 ~1 [1, 1, 1] ~1",
      "/shopping 1 1 0 ~1 [0, 0, 0] ~0",
    ]

    thanks = shop.report("page=/thanks")
    expect total_of(thanks) == "5 0 0 ~4 [0, 0, 0] ~0"
    expect thanks.contains(`"conversions":0,"conversion_rate":null`)
  })
}

test "a rate that's halfway between two of four places is rounded up" {
  with_shop(shop => {
    _ = add_goal(shop.owner, shop.site, "buy", ["/thanks"])
    shop.post([`{"visitor":"buyer","url":"/thanks"}`])
    shop.post(List.filled_by(62, n => "\{\"visitor\":\"v{n / 2}\",\"url\":\"/\"}"))
    report = shop.report()
    expect report.contains(`"views":63,"visits":32,"bounces":1,"bounce_rate":0.0313,`)
    expect report.contains(`"conversions":1,"conversion_rate":0.0313,`)
  })
}

test "progress doesn't carry between visits, until a late view joins them" {
  with_shop(shop => {
    _ = shop.make_goal()
    shop.post([
      view_of("a", "02T09:00", "/shop", google),
      view_of("a", "02T09:50", "/cart"),
      view_of("a", "02T09:55", "/thanks"),
    ])

    expect total_of(shop.report()) == "3 2 1 ~1 [1, 0, 0] ~0"
    shop.post([view_of("a", "02T09:25", "/faq")])
    expect rows_of(shop.report("by=source")) == ["search google 4 1 0 ~1 [1, 1, 1] ~1"]
  })
}

test "a late view that joins two conversions leaves one" {
  with_shop(shop => {
    _ = add_goal(shop.owner, shop.site, "buy", ["/thanks"])
    shop.post([view_of("a", "02T09:00", "/thanks"), view_of("a", "02T09:50", "/thanks")])
    expect total_of(shop.report()) == "2 2 2 ~1 [2] ~1"
    shop.post([view_of("a", "02T09:25", "/faq")])
    expect total_of(shop.report()) == "3 1 0 ~1 [1] ~1"
  })
}

test "a late view takes its place among the others, even after a restart" {
  with_shop(shop => {
    _ = shop.make_goal()
    shop.post([
      view_of("a", "02T09:00", "/shop"),
      view_of("a", "02T09:10", "/thanks"),
      view_of("a", "02T09:20", "/faq"),
    ])

    expect shop.report().json_at("total.reached") == "[1,0,0]"
    shop.post([view_of("a", "02T09:15", "/cart")])
    expect shop.report().json_at("total.reached") == "[1,1,0]"
    kill()
    start([])
    shop.post([view_of("a", "02T09:05", "/cart")])
    expect shop.report().json_at("total.reached") == "[1,1,1]"
  })
}

fn Shop.post_visit(self, visitor: Str, pages: [Str], hour: Str = "02T09") {
  @post(List.filled_by(pages.size, i => view_of(visitor, "{hour}:0{i}", pages[i])))
}

test "a step's new list counts visits already posted, once each, and changes no other figure" {
  with_shop(shop => {
    _ = shop.make_goal()
    _ = shop.owner.post("{shop.site}/goals", buy_goal.replace("buy", "copy"))
    shop.post([
      view_of("a", "02T09:00", "/shop", google),
      view_of("a", "02T09:01", "/cart"),
      view_of("a", "02T09:02", "/thanks"),
      view_of("b", "02T10:00", "/shop", google),
      view_of("b", "02T10:01", "/cart"),
      view_of("b", "02T10:02", "/order/done"),
    ])

    shop.post_visit("c", ["/shop", "/cart", "/thanks", "/order/done"], "02T10")
    shop.post_visit("d", ["/order/done", "/shop", "/cart"], "02T10")
    others = ["by=page", "by=page&goal=copy"].map(query => "{shop.site}/report?{query}")
    before = others.map(path => shop.owner.get(path).body)
    expect total_of(shop.report()) == "13 4 0 ~4 [4, 4, 2] ~2"

    shop.set_also(3, ["/order/done"])
    expect total_of(shop.report()) == "13 4 0 ~4 [4, 4, 3] ~3"
    expect shop.report().contains(`"conversion_rate":0.7500`)
    expect rows_of(shop.report("by=source"))
      == ["search google 6 2 0 ~2 [2, 2, 2] ~2", "direct (direct) 7 2 0 ~2 [2, 2, 1] ~1"]
    expect others.map(path => shop.owner.get(path).body) == before
    expect others.map(path => total_of(shop.owner.get(path)))
      == ["13 4 0 ~4", "13 4 0 ~4 [4, 4, 2] ~2"]

    kill()
    start([])
    expect shop.report().json_at("total.reached") == "[4,4,3]"
    shop.post([view_of("d", "02T10:05", "/order/done")])
    expect shop.report().json_at("total.reached") == "[4,4,4]"
    shop.set_also(3, [])
    expect shop.report().json_at("total.reached") == "[4,4,2]"
    expect not shop.owner.get("{shop.site}/goals").contains(`"also"`)
  })
}

test "a step's `below` applies to its other pages too" {
  with_shop(shop => {
    shop.post_visit("e", ["/store/hats", "/basket", "/thanks"])
    shop.post_visit("f", ["/storefront", "/cart", "/thanks"])
    shop.post_visit("g", ["/store", "/basket/edit", "/thanks"])
    _ = shop.make_goal()
    shop.set_also(1, ["/store"])
    shop.set_also(2, ["/basket"])
    expect shop.report().json_at("total.reached") == "[2,1,1]"

    made = shop.owner.post(
      "{shop.site}/goals",
      `{"name": "moved", "steps": [{"page": "/shop", "below": true, "also": ["/store"]},`
        + `{"page": "/cart", "also": ["/basket"]}, {"page": "/thanks"}]}`,
    )
    expect made.status() == 201
    expect shop.owner.get("{shop.site}/report?goal=moved").json_at("total.reached") == "[2,1,1]"
  })
}

test "a report on a goal leaves out the days before its first" {
  with_server(() => {
    shop = open_shop()
    shop.post(List.filled_by(10, n => view_of("v{n}", "28T09:00").replace("2027-03", "2027-02")))
    set_clock("02T12:00")
    shop.post(purchase("a", "01") + [view_of("b", "01T09:00")])
    _ = shop.make_goal()
    for query in ["", "from=2027-02-01", "to=2027-03-01"] {
      report = shop.report(query)
      expect report.text_at("from") == "2027-03-01" and report.int_at("total.visits") == 2
      expect report.contains(`"conversion_rate":0.5000`)
    }

    expect shop.report("from=2027-03-02").text_at("from") == "2027-03-02"
    expect shop.owner.get("{shop.site}/report?from=2027-02-01").body
      == `{"from":"2027-02-01","to":"2027-03-02","is_final":false,"total":{"views":14,"visits":12,`
        + `"bounces":11,"bounce_rate":0.9167,"unique_visitors":{"estimate":12,`
        + `"standard_error":0.016}},"row_count":0,"rows":[]}`
    for query in ["to=2027-02-28", "from=2027-03-01&to=2027-02-28"] {
      refusal = shop.report(query)
      expect refusal.status() == 400 and refusal.text_at("message").contains("2027-03-01")
    }
  })
}

test "a guest may report on a goal, and a stranger can't tell whether there's one" {
  with_shop(shop => {
    (guest, stranger, path) = (sign_up("bo"), sign_up("cy"), "{shop.site}/report?goal=buy")
    _ = shop.owner.post("{shop.site}/guests", `{"name":"bo"}`)
    _ = shop.owner.post("{add_site(shop.owner)}/goals", buy_goal)
    expect guest.get(path).status() == 400 and stranger.get(path).status() == 404
    _ = shop.make_goal()
    expect guest.get(path).status() == 200 and stranger.get(path).status() == 404
    for unknown in ["{path}+now", "{path}{"y".repeat(9_000)}"] {
      expect guest.get(unknown).status() == 400 and stranger.get(unknown).status() == 404
    }
  })
}

fn Shop.post_two_days(self) {
  @post(purchase("a", "01") + purchase("a", "02"))
  @post([
    view_of("b", "01T23:58", "/shop"),
    view_of("b", "01T23:59", "/cart"),
    view_of("b", "02T00:01", "/thanks"),
  ])
}

fn Shop.expect_two_days(self) {
  report = @report("by=date")
  expect total_of(report) == "9 4 1 ~2 [3, 3, 2] ~1" and report.int_at("total.conversions") == 2
  expect rows_of(report) == ["2027-03-01 5 2 0 ~2 [2, 2, 1] ~1", "2027-03-02 4 2 1 ~2 [1, 1, 1] ~1"]
}

test "a goal's figures are the same while its days close, and after, whatever fails" {
  set_time_limit(120s)
  with_shop(shop => {
    _ = tasks.all(() => shop.make_goal(), () => shop.post_two_days())
    shop.expect_two_days()
    set_clock("03T00:00")
    shop.expect_two_days()
    simulate(() => {
      move_clock(24h)
      wait(3s)
    })

    expect becomes_true(2m, () => shop.report("to=2027-03-02").json_at("is_final") == "true")
    shop.expect_two_days()
    kill()
    start([])
    shop.expect_two_days()
  })
}

test "a step's new list leaves a closed day as it was, and an open one closes by it" {
  set_time_limit(120s)
  with_shop(shop => {
    _ = shop.make_goal()
    for day in ["01", "02"] {
      shop.post_visit("a", ["/shop", "/cart", "/order/done"], "{day}T09")
    }

    // The change races with the closing of 1 March, and is sent again if a fault stops it.
    var is_saved = false
    simulate(() => {
      move_clock(12h)
      is_saved = put_also(shop.owner, shop.site, 3, ["/order/done"]).end is :status(200)
      wait(3s)
    })

    expect is_saved or becomes_true(2m, () => {
      put_also(shop.owner, shop.site, 3, ["/order/done"]).end is :status(200)
    })

    rows: List<Text> = ["2027-03-01 3 1 0 ~1 [1, 1, 0] ~0", "2027-03-02 3 1 0 ~1 [1, 1, 1] ~1"]
    expect rows_of(shop.report("by=date")) == rows
    move_clock(24h)
    expect becomes_true(2m, () => shop.report("to=2027-03-02").json_at("is_final") == "true")
    shop.set_also(3, [])
    expect rows_of(shop.report("by=date")) == rows
  })
}

test "a day that has yet to be counted keeps the steps that it closed with through a restart" {
  with_shop(shop => {
    _ = shop.make_goal()
    shop.post(List.filled_by(1_000, n => view_of("v{n}", "01T09:00", "/store")))

    // On a slow disk, the day's five steps of closing take long enough to be interrupted.
    set_disk_fault(:slow(1s))
    move_clock(12h)
    expect becomes_true(1m, () => shop.report("to=2027-03-01").json_at("is_final") == "true")
    shop.set_also(1, ["/store"])
    begun = shop.report("to=2027-03-01")
    expect begun.json_at("total.reached") == "[0,0,0]"
    kill()
    set_disk_fault(:ok)
    start([])
    expect consistently(1m, () => shop.report("to=2027-03-01").body == begun.body)
  })
}

test "deleting a goal changes no other figure, and a new one of its name starts afresh" {
  with_shop(shop => {
    _ = shop.make_goal()
    _ = add_goal(shop.owner, shop.site, "buy-2", ["/thanks"])
    shop.post_two_days()
    set_clock("05T12:00")
    others = ["by=page", "by=page&goal=buy-2"].map(query => "{shop.site}/report?{query}")
    before = others.map(path => shop.owner.get(path).json_at("rows"))
    for status in [204, 404] {
      expect shop.owner.delete("{shop.site}/goals/buy").status() == status
    }

    expect shop.report().status() == 400

    expect shop.make_goal().text_at("first_date") == "2027-03-04"
    expect total_of(shop.report()) == "0 0 0 ~0 [0, 0, 0] ~0"
    wait(1m)
    expect others.map(path => shop.owner.get(path).json_at("rows")) == before
  })
}

test "a goal and its figures leave the files within a day of deleting it, its site or its owner" {
  deleted = each("SITE/goals/buy", "SITE", "/me")
  with_shop(shop => {
    drawn = Random.bytes.calls.size
    _ = add_goal(shop.owner, shop.site, "buy", ["/shop", "/erase-me"])
    id = codec.hex(Random.bytes.calls[drawn].result else panic("its id was drawn"))
    shop.post_two_days()
    set_clock("05T12:00")

    // Each of its funnels has its id in the key.
    expect count_files_containing(id) > 0 and count_files_containing("erase-me") > 0
    path = deleted.replace("SITE", shop.site)
    expect shop.owner.call("DELETE", path, `{"password":"ann password"}`).status() == 204
    wait(24h)
    expect count_files_containing(id) == 0 and count_files_containing("erase-me") == 0
  })
}
