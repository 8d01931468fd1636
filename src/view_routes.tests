import tasks
import server/scenarios {
  Reply, TestClient, anonymous, checkpoint, count_writes_containing, kill, start, wait,
}
import ./scenes {
  add_server, add_site, post_views, rows_of, set_clock, sign_up, total_of, view_of, with_server,
}

with scenarios

test "each view of a batch is accepted or refused by itself" {
  with_server(() => {
    ann = sign_up("ann")
    reply = post_views(add_server(ann, add_site(ann)), [
      `{"visitor":"a","url":"/","at":"2027-02-27T23:59:59Z"}`,
      `{"visitor":"a","url":"/","at":"2027-02-28T00:00:00Z"}`,
      view_of("a", "01T08:00", "https://other.org/"),
      `{"visitor":"a","url":"/"}`,
      view_of("a", "01T10:00"),
    ])

    expect reply.int_at("accepted") == 2
    expect reply.json_at("refused")
      == `[{"index":0,"reason":"day_closed"},{"index":2,"reason":"other_site"},`
        + `{"index":4,"reason":"in_the_future"}]`
  })
}

test "a view that's refused as it's saved is named by its place in the batch" {
  with_server(() => {
    ann = sign_up("ann")
    reply = post_views(add_server(ann, add_site(ann)), [
      view_of("", "01T08:00"),
      view_of("a", "01T08:00", "nowhere"),
      view_of("a", "01T08:00", "/{"a".repeat(2_048)}"),
      view_of("a", "01T08:00"),
      `{"visitor":"a","url":"/","at":"2027-02-27T12:00:00Z"}`,
    ])

    expect reply.json_at("refused")
      == `[{"index":0,"reason":"bad_visitor"},{"index":1,"reason":"bad_address"},`
        + `{"index":2,"reason":"address_too_long"},{"index":4,"reason":"day_closed"}]`
  })
}

test "a batch has 1 to 1,000 well-formed views" {
  with_server(() => {
    ann = sign_up("ann")
    site = add_site(ann)
    server = add_server(ann, site)
    one = view_of("a", "01T08:00")
    for views in [[], List.filled(1_001, one), [one, `{"visitor":"a"}`]] {
      expect post_views(server, views).status() == 400
    }

    expect total_of(ann.get("{site}/report")) == "0 0 0 ~0"
    expect post_views(server, List.filled(1_000, one)).int_at("accepted") == 1_000
    expect total_of(ann.get("{site}/report")) == "1000 1 0 ~1"
    expect post_views(server, [one]).text_at("refused.0.reason") == "visitor_full"
  })
}

test "a refused view doesn't save its visitor's earlier views again" {
  with_server(() => {
    ann = sign_up("ann")
    server = add_server(ann, add_site(ann))
    _ = post_views(server, List.filled(1_000, view_of("full", "01T08:00", "/saved-once")))
    writes = count_writes_containing("saved-once")
    reply = post_views(server, [view_of("full", "01T08:00"), view_of("other", "01T08:00")])
    expect reply.int_at("accepted") == 1 and reply.text_at("refused.0.reason") == "visitor_full"
    expect count_writes_containing("saved-once") == writes
  })
}

test "only a key that hasn't been revoked posts views" {
  with_server(() => {
    ann = sign_up("ann")
    site = add_site(ann)
    server = add_server(ann, site)
    _ = ann.delete("{site}/keys/{ann.get("{site}/keys").text_at("keys.0.id")}")
    for client in [server, ann, anonymous()] {
      expect post_views(client, [view_of("a", "01T08:00")]).status() == 401
    }
  })
}

test "a visitor's ID, a query and a referrer's path are never saved or logged" {
  with_server(() => {
    ann = sign_up("ann")
    server = add_server(ann, add_site(ann)).with_header("idempotency-key", "k")
    since = checkpoint()
    sent = view_of("hush-id", "01T08:00", "/kept-page?hush", "https://other.org/hush")
    expect post_views(server, [sent]).int_at("accepted") == 1
    expect count_writes_containing("kept-page") > 0
    expect count_writes_containing("hush") == 0 and since.places_reached("hush").is_empty()
  })
}

const times: List<Text> = ["01T07:00", "01T07:50", "01T07:25"]

test "views of one visitor that are posted at once make one visit" {
  with_server(() => {
    ann = sign_up("ann")
    site = add_site(ann)
    server = add_server(ann, site)
    _ = simulate(only: [], () => tasks.map_index(3, i => post_views(server, [
      view_of("a", times[i]),
    ])))
    expect total_of(ann.get("{site}/report")) == "3 1 0 ~1"
  })
}

fn post_with_key(server: TestClient, i: Int) -> Reply {
  post_views(server.with_header("idempotency-key", "batch-{i}"), [view_of("a", times[i], "/{i}")])
}

test "whatever fails, an accepted view is kept and a retry doesn't count it twice" {
  with_server(() => {
    ann = sign_up("ann")
    site = add_site(ann)
    server = add_server(ann, site)
    replies = simulate(() => tasks.map_index(3, i => post_with_key(server, i)))
    for i, reply in replies {
      if reply.end is :status(200) {
        expect ann.get("{site}/report?page=/{i}").int_at("total.views") == 1
      }
    }

    for i in 0..3 { expect post_with_key(server, i).int_at("accepted") == 1 }
    expect total_of(ann.get("{site}/report")) == "3 1 0 ~1"
  })
}

// test/single_views.stet sends the built server many more.
test "a server may send each view under its own key, and retry it for a day" {
  set_time_limit(120s)
  with_server(() => {
    ann = sign_up("ann")
    site = add_site(ann)
    server = add_server(ann, site)
    for i in 0..1_100 { expect post_single(server, i).int_at("accepted") == 1 }

    wait(23h + 50m)
    kill()
    start([])
    for i in [0, 1_099] { expect post_single(server, i).int_at("accepted") == 1 }
    expect ann.get("{site}/report").int_at("total.views") == 1_100
  })
}

fn post_single(server: TestClient, i: Int) -> Reply {
  post_views(server.with_header("idempotency-key", "view-{i}"), [view_of("v{i}", "01T08:00")])
}

test "stray text in a host isn't kept, from a referrer or from an address" {
  with_server(() => {
    ann = sign_up("ann")
    site = add_site(ann)
    server = add_server(ann, site)
    referrers = [
      "https://other.org;token=abc",
      "https://other.org&token=abc",
      "https://other.org=abc",
      "https://Other.org:8443/a;token=abc",
      "https://my_host.org/",
      "https://[2001:db8::1]/",
      "android-app://com.google.android.gm/",
    ]

    views = referrers.map(referrer => view_of(referrer, "01T08:00", "/", referrer))
    expect post_views(server, views).int_at("accepted") == 7
    expect rows_of(ann.get("{site}/report?by=source")).map(row => copy row.cut_last('~').0) == [
      "referral (unknown) 3 3 3 ",
      "referral [2001:db8::1] 1 1 1 ",
      "email gmail 1 1 1 ",
      "referral my_host.org 1 1 1 ",
      "referral other.org 1 1 1 ",
    ]

    urls = ["https://a;token=[REDACTED]", "/x"]
    expect post_views(server, urls.map(url => view_of("a", "01T08:00", url))).body
      == `{"accepted":1,"refused":[{"index":0,"reason":"bad_address"}]}`
  })
}

test "an idempotency key stands for one batch from one of a site's keys" {
  with_server(() => {
    set_clock("02T12:00")
    ann = sign_up("ann")
    site = add_site(ann)
    servers = List.filled_by(2, _ => add_server(ann, site).with_header("idempotency-key", "k"))
    first: List<Text> = [`{"visitor":"a","url":"/a"}`]
    expect post_views(servers[0], first).int_at("accepted") == 1
    reused = post_views(servers[0], [`{"visitor":"a","url":"/b"}`])
    expect reused.status() == 409 and reused.text_at("error") == "key_reused"
    expect post_views(servers[1], first).int_at("accepted") == 1
    expect rows_of(ann.get("{site}/report?by=page")) == ["/a 2 1 0 ~1"]
    expect ann.get("{site}/report?goal=&page=&source=&channel=").body
      == ann.get("{site}/report").body
  })
}

fn batch_of_size(size: Int) -> Text {
  end = `"}]}`
  `{"views":[{"visitor":"a","url":"/?`.pad_end(size - end.size, 'q') + end
}

test "a batch may have 4 MiB, and not a byte more" {
  with_server(() => {
    set_clock("02T12:00")
    ann = sign_up("ann")
    site = add_site(ann)
    server = add_server(ann, site)
    expect server.post("/views", batch_of_size(4_194_304)).int_at("accepted") == 1
    expect server.post("/views", batch_of_size(4_194_305)).status() == 413
    expect ann.get("{site}/report").int_at("total.views") == 1
  })
}

test "a site on a subdomain has the hosts beneath it, and its parent is another site" {
  with_server(() => {
    set_clock("02T12:00")
    ann = sign_up("ann")
    site = add_site(ann, "blog.example.com")
    reply = post_views(add_server(ann, site), [
      `{"visitor":"a","url":"https://www.blog.example.com/x","referrer":"https://example.com/"}`,
      `{"visitor":"b","url":"https://de.blog.example.com/x","referrer":"https://blog.example.com/"}`,
      `{"visitor":"c","url":"https://example.com/x"}`,
    ])

    expect reply.body == `{"accepted":2,"refused":[{"index":2,"reason":"other_site"}]}`
    expect rows_of(ann.get("{site}/report?by=page"))
      == ["/x 1 1 1 ~1", "https://de.blog.example.com/x 1 1 1 ~1"]
    expect rows_of(ann.get("{site}/report?by=source"))
      == ["internal (internal) 1 1 1 ~1", "referral example.com 1 1 1 ~1"]
  })
}
