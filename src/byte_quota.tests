// Tests of SITE_DAY_BYTES on the running server. test/one_sender.stet tries its default.
import server/scenarios { Reply, kill, run_command, start }
import ./main as server_main
import ./scenes { add_server, add_site, post_views, sign_up, view_of, with_server }

with scenarios

fn is_day_full(receipt: Reply) -> Bool {
  receipt.body == `{"accepted":0,"refused":[{"index":0,"reason":"day_full"}]}`
}

test "each of a site's days has its own quota in bytes, which outlasts a restart" {
  with_server(() => {
    start(["SITE_DAY_BYTES=40"])
    ann = sign_up("ann")
    server = add_server(ann, add_site(ann))
    views = ["/pricing?x=1", "/signup/", "/a", "/"].map(url => view_of(url, "01T09:00", url))
    for _ in 0..2 {
      expect post_views(server.with_header("idempotency-key", "k"), views).body
        == `{"accepted":3,"refused":[{"index":2,"reason":"day_full"}]}`
    }

    kill()
    start([])
    expect is_day_full(post_views(server, [view_of("e", "01T09:00")]))
    yesterday = `{"visitor":"f","url":"/","at":"2027-02-28T12:00:00Z"}`
    expect post_views(server, [yesterday]).int_at("accepted") == 1
    other_server = add_server(ann, add_site(ann))
    expect post_views(other_server, [view_of("g", "01T09:00")]).int_at("accepted") == 1
  })
}

test "a quota that isn't a positive whole number stops the server from starting" {
  value = each("0", "lots", "-1", "1.5", "40MB", " ", "")
  scenarios.run(server_main.main, autostart: false, settings: ["SITE_DAY_BYTES={value}"], () => {
    ended = run_command("")
    expect ended.exit_code == 2 and ended.stderr.contains("SITE_DAY_BYTES")
  })
}
