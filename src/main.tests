// Tests of the jobs, and of every route at once. Those find a new route by themselves.
import error
import json
import time { Date }
import server/access_test { Customer }
import server/http { Request, Response, SignedIn }
import server/request_search
import server/scenarios { TestClient, anonymous, checkpoint, count_files_containing, wait }
import server/two_worlds
import server/verbs { Verbs }
import ./intake { Arrival, SentView }
import ./report { Grouping, Question }
import ./source { Source }
import ./visits { View }
import ./scenes {
  add_goal, add_server, add_site, log_in, post_views, put_also, set_clock, sign_up, view_of,
  with_server,
}
import ./totals { Detail }

// In the day for which its keys are kept, a server may send two days' views, one at a time.
expect store_options.max_idempotency_keys_per_caller >= 2 * Quotas {}.views_per_day

fn set_up_customer(name: Str) -> Customer {
  (owner, spare) = (sign_up(name), log_in(name))
  site = add_site(owner, "{name}.example")
  server = add_server(owner, site)
  _ = post_views(server, [view_of("a", "01T08:00", "/{name}", "https://{name}-friend.example")])
  step = json.object().put("page", "/{name}").put("also", ["/{name}-moved"]).finish()
  _ = owner.post("{site}/goals", "\{\"name\":\"{name}-goal\",\"steps\":[{step}]}")
  _ = owner.put(
    "{site}/goals/{name}-goal/steps/1",
    json.object().put("also", ["/{name}-new"]).finish(),
  )
  (guest, former) = (sign_up("{name}-guest"), sign_up("{name}-former"))
  _ = invite(owner, site, guest.name)
  former_id = invite(owner, site, former.name)
  Customer {
    people: [owner, guest, server],
    refused: [
      (guest, "GET POST DELETE /sites/:site_id/keys/*"),
      (guest, "GET POST /sites/:site_id/guests"),
      (guest, "POST PUT DELETE /sites/:site_id/goals/*"),
    ],
    leavers: [
      (spare, spare.new_request("POST", "/logout", "")),
      (former, owner.new_request("DELETE", "{site}/guests/{former_id}", "")),
    ],
  }
}

fn invite(owner: TestClient, site: Str, name: Str) -> Text {
  owner.post("{site}/guests", json.object().put("name", name).finish()).text_at("id")
}

test "each route keeps customers apart" with scenarios {
  set_time_limit(5m)

  // An owner may invite any member, including one who has sites of their own.
  access_test.run(with_server, set_up_customer, [
    :shared_input("POST /sites/:site_id/guests", "name"),
  ])
}

test "no sequence of requests breaks a rule" (seed: request_search.Seed) with scenarios {
  request_search.run(with_server, seed, set_up_customer)
}

// two_worlds tries every word of a scene in each of this path's three places, in all combinations,
// which only a small scene has time for. In the others, the outsiders send it themselves.
const step_route = "PUT /sites/:site_id/goals/:name/steps/:number"

test "nobody else can tell that Ann has a site" with scenarios {
  two_worlds.run(with_server, except: [step_route], scene: worlds => {
    (ann, bo) = (set_up_customer("ann").people[0], set_up_customer("bo").people[0])
    made = worlds.secretly(
      owner: ann,
      outsiders: [bo, anonymous()],
      () => ann.post("/sites", `{"domain":"secret.example"}`),
    )
    for outsider in [bo, anonymous()] {
      _ = put_also(outsider, "/sites/{made.text_at("id")}", 1, ["/a"])
    }
  })
}

test "nobody else can tell what traffic Ann's site has had, while its day is open or after"
    with scenarios {
  set_time_limit(5m)
  has_closed = each(false, true)
  two_worlds.run(with_server, except: [step_route], scene: worlds => {
    (ann, bo, former) = (sign_up("ann"), sign_up("bo"), sign_up("former"))

    // Bo has a site with the same domain, and is a guest of another of Ann's.
    (secret_site, shared_site, his_site) = (add_site(ann), add_site(ann), add_site(bo))
    _ = invite(ann, shared_site, "bo")
    _ = ann.delete("{secret_site}/guests/{invite(ann, secret_site, "former")}")
    (her_server, his_server) = (add_server(ann, secret_site), add_server(bo, his_site))
    common = view_of("a", "01T08:00", "/common", "https://friend.example")
    _ = post_views(add_server(ann, shared_site), [common])
    _ = add_goal(ann, secret_site, "buy", ["/common"])
    _ = add_goal(bo, his_site, "buy", ["/common"])

    // Bo's server then sends one of the same views, under the same idempotency key.
    views = [common, view_of("b", "01T08:00", "/secret")]
    _ = worlds.secretly(
      owner: ann,
      outsiders: [bo, his_server, former, anonymous()],
      () => post_views(her_server.with_header("idempotency-key", "k"), views),
    )
    expect post_views(his_server.with_header("idempotency-key", "k"), [common]).int_at("accepted")
      == 1

    if has_closed { set_clock("03T00:00") }
    for site in [secret_site, shared_site, his_site] {
      for outsider in [bo, his_server, former, anonymous()] {
        _ = put_also(outsider, site, 1, ["/secret"])
      }

      worlds.also_get(
        ["by=date", "by=page", "by=source&page=/common", "from=2028-01-01"].map(
          query => "{site}/report?{query}"
        )
      )
    }
  })
}

test "nobody else can tell that Ann's site has a goal" with scenarios {
  set_time_limit(5m)
  two_worlds.run(with_server, worlds => {
    (ann, bo) = (sign_up("ann"), sign_up("bo"))
    (her_site, his_site) = (add_site(ann), add_site(bo))
    _ = worlds.secretly(
      owner: ann,
      outsiders: [bo, anonymous()],
      () => add_goal(ann, her_site, "buy", ["/secret"]),
    )
    expect add_goal(bo, his_site, "buy", ["/"]).status() == 201
    worlds.also_get(["{her_site}/report?goal=buy", "{his_site}/report?goal=buy"])
  })
}

// A route that someone might add, which trusts its path to say whose views these are.
fn post_carelessly(caller: SignedIn<Text>, request: Request, site_id: Str) -> Response {
  database.write(request, caller, (state, tx) => {
    site = error.found(state.sites.get(site_id))
    sent = SentView { visitor: "a", url: "/", referrer: none, at: none }
    arrival = intake.prepare(sent, site, site.calendar(), tx.now) catch _ { panic("it's valid") }
    _ = state.traffic.record(site_id, [arrival], tx.now)
    http.empty(204)
  })
}

fn add_careless_routes(edit router: http.Router<Text>) {
  add_routes(edit router)
  router.write("POST /by-member/:site_id", post_carelessly)
  router.with(http.Options { caller_kinds: ["team_key"] }, group => {
    group.write("POST /by-key/:site_id", post_carelessly)
  })
}

fn serve_carelessly() {
  with settings.Given = settings.give(JoinCode { secret: none }),
      settings.Given = settings.give(Quotas {}),
      saved_state.Store = saved_state_disk.open(database) {
    http.serve(
      "127.0.0.1",
      scenarios.port,
      http.Config {},
      sign_in,
      http.coded_errors,
      add_careless_routes,
      store: database.upkeep(),
    )
  }
}

fn careless_main() -> u8 {
  serve_carelessly() catch _ { return 1 }
  0
}

test "the rules refuse views from anyone but the site's own key, whatever the route"
    with scenarios {
  scenarios.run(careless_main, () => {
    ann = sign_up("ann")
    (site, other_site) = (add_site(ann), add_site(ann))
    (id, since) = (site.trim_prefix("/sites/"), checkpoint())
    server = add_server(ann, site)
    expect ann.post("/by-member/{id}", "").status() == 500
    expect add_server(ann, other_site).post("/by-key/{id}", "").status() == 500
    expect since.was_logged("own keys adds views")
    expect server.post("/by-key/{id}", "").status() == 204
    expect ann.get("{site}/report").int_at("total.views") == 1
  })
}

const date = Date.from_day_number(0)
const closes_at = Moment.epoch() + 48h

fn long_page(n: Int) -> Text { "/{n}".pad_end(2_000, 'a') }

fn State.views_in_trails(self) -> Int {
  var views = 0
  @traffic.each_trail("s", date, (_, left) => views += left.size)
  views
}

fn State.traffic_rows(self) -> Int {
  var rows = @traffic.days_between("s", date, date).size
  @traffic.each_trail("s", date, (_, _) => rows += 1)
  for detail in Detail.all { @traffic.each_total("s", date, detail, none, _ => rows += 1) }

  rows
}

fn State.reports(self) -> List<Text> {
  Grouping.all.map(by => {
    question = Question { from: date, to: date, by }
    json.encode(report.answer(@traffic, "s", question, offset: 0, limit: 1_000))
  })
}

// A small server has no memory for larger steps.
test "the jobs close a day and purge a site in steps of at most 200" {
  has_closed = each(true, false)
  var stored = State {}, tx = saved_state.fake_tx("", closes_at)
  direct = Source { channel: :direct, name: "(direct)" }
  arrivals = List.filled_by(1_000, n => {
    view = View { at: Moment.epoch(), page: long_page(n), source: direct }
    Arrival { date, closes_at, visitor: u64(n) << 52, view }
  })

  expect stored.traffic.record("s", arrivals, Moment.epoch()).all(outcome => outcome is none)
  reports = stored.reports()
  while has_closed and stored.views_in_trails() > 0 {
    before = stored.views_in_trails()
    close_day(edit stored, edit tx, ("s", date))
    expect 1 <= before - stored.views_in_trails() <= 200
  }

  expect stored.reports() == reports
  stored.traffic.discard("s", closes_at)
  while stored.traffic.discarded.has("s") {
    before = stored.traffic_rows()
    purge(edit stored, edit tx, "s")
    expect before - stored.traffic_rows() <= 200
  }

  expect stored.traffic_rows() == 0
}

test "the running server takes every step of closing and purging a day of long pages"
    with scenarios {
  set_time_limit(120s)
  with_server(() => {
    ann = sign_up("ann")
    site = add_site(ann)
    views = List.filled_by(1_000, n => view_of("v{n}", "01T09:00", long_page(n)))
    expect post_views(add_server(ann, site), views).int_at("accepted") == 1_000
    path = "{site}/report?to=2027-03-01&by=page&limit=1000"
    before = ann.get(path).body
    set_clock("03T00:00")
    expect ann.get(path).body == before.replace(`"is_final":false`, `"is_final":true`)

    filler = "a".repeat(100)
    expect count_files_containing(filler) > 0
    expect ann.call("DELETE", site, `{"password":"ann password"}`).status() == 204
    wait(24h)
    expect count_files_containing(filler) == 0
  })
}
