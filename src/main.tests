// Tests of every route at once. They find a new route by themselves.
import json
import server/access_test { Customer }
import server/request_search
import server/scenarios { TestClient, anonymous }
import server/two_worlds
import ./scenes { add_server, add_site, log_in, post_views, sign_up, view_of, with_server }
import ./traffic { Quotas }

// In the day for which its keys are kept, a server may send two days' views, one at a time.
expect store_options.max_idempotency_keys_per_caller >= 2 * Quotas {}.views_per_day

fn set_up_customer(name: Str) -> Customer {
  (owner, spare) = (sign_up(name), log_in(name))
  site = add_site(owner, "{name}.example")
  server = add_server(owner, site)
  _ = post_views(server, [view_of("a", "01T08:00", "/{name}", "https://{name}-friend.example")])
  (guest, former) = (sign_up("{name}-guest"), sign_up("{name}-former"))
  _ = invite(owner, site, guest.name)
  former_id = invite(owner, site, former.name)
  Customer {
    people: [owner, guest, server],
    refused: [
      (guest, "GET POST DELETE /sites/:site_id/keys/*"),
      (guest, "GET POST /sites/:site_id/guests"),
    ],
    leavers: [
      (spare, spare.new_request("POST", "/logout", "")),
      (former, owner.new_request("DELETE", "{site}/guests/{former_id}", "")),
    ],
  }
}

fn invite(owner: TestClient, site: Str, name: Str) -> Text {
  owner.post("{site}/guests", json.object().put("name", name).finish()).text_at("id")
}

test "each route keeps customers apart" with scenarios {
  set_time_limit(5m)

  // An owner may invite any member, including one who has sites of their own.
  access_test.run(with_server, set_up_customer, [
    :shared_input("POST /sites/:site_id/guests", "name"),
  ])
}

test "no sequence of requests breaks a rule" (seed: request_search.Seed) with scenarios {
  request_search.run(with_server, seed, set_up_customer)
}

test "nobody else can tell that Ann has a site" with scenarios {
  two_worlds.run(with_server, worlds => {
    (ann, bo) = (set_up_customer("ann").people[0], set_up_customer("bo").people[0])
    _ = worlds.secretly(
      owner: ann,
      outsiders: [bo, anonymous()],
      () => ann.post("/sites", `{"domain":"secret.example"}`),
    )
  })
}
