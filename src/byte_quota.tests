// Tests of SITE_DAY_BYTES on the running server. test/one_sender.stet tries its default.
import json
import tasks
import server/scenarios { Reply, TestClient, kill, power_loss, run_command, start }
import ./main as server_main
import ./scenes { add_server, add_site, post_views, set_clock, sign_up, view_of, with_server }

with scenarios

fn is_day_full(receipt: Reply) -> Bool {
  receipt.body == `{"accepted":0,"refused":[{"index":0,"reason":"day_full"}]}`
}

test "each of a site's days has its own quota in bytes, which outlasts a restart" {
  with_server(() => {
    start(["SITE_DAY_BYTES=40"])
    ann = sign_up("ann")
    server = add_server(ann, add_site(ann))
    views = ["/pricing?x=1", "/signup/", "/a", "/"].map(url => view_of(url, "01T09:00", url))
    for _ in 0..2 {
      expect post_views(server.with_header("idempotency-key", "k"), views).body
        == `{"accepted":3,"refused":[{"index":2,"reason":"day_full"}]}`
    }

    kill()
    start([])
    expect is_day_full(post_views(server, [view_of("e", "01T09:00")]))
    yesterday = `{"visitor":"f","url":"/","at":"2027-02-28T12:00:00Z"}`
    expect post_views(server, [yesterday]).int_at("accepted") == 1
    other_server = add_server(ann, add_site(ann))
    expect post_views(other_server, [view_of("g", "01T09:00")]).int_at("accepted") == 1
  })
}

// test/empty_settings.stet tries an empty one.
test "a quota that isn't a positive whole number stops the server from starting" {
  value = each("0", "lots", "-1", "1.5", "40MB", " ")
  scenarios.run(server_main.main, autostart: false, settings: ["SITE_DAY_BYTES={value}"], () => {
    ended = run_command("")
    expect ended.exit_code == 2 and ended.stderr.contains("SITE_DAY_BYTES")
  })
}

// `size` is counted by hand: the cleaned page's bytes, and those of its own source's name.
table Sample | url: Str                          | referrer: Str              | size: Int? {
  home       | "/"                               | ""                         | 9
  with_query | "https://www.example.com/a/?id=7" | "https://google.de/search" | 8
  escaped    | "/é"                              | "https://example.com/"     | 17
  tagged     | "/?utm_source=É;id=7"             | "https://other.org/"       | 3
  subdomain  | "http://b.example.com"            | "https://other.org/a"      | 31
  unusable   | "nowhere"                         | ""                         | none
}

type Quota = Int where 1 <= it <= 80
data Drawn { sample: Sample, is_late: Bool, is_regular: Bool }
type Batch = List<Drawn> where 1 <= it.size <= 6
type Step = post(is_other_site: Bool, batch: Batch, is_sent_twice: Bool) | crash_and_set(Quota)
type Steps = List<Step> where it.size <= 10

fn Drawn.json(self) -> Text {
  at = if @is_late { "01T08:00" } else { "02T08:00" }
  view_of(if @is_regular { "regular" } else { @sample.name }, at, @sample.url, @sample.referrer)
}

// `used` has the bytes that the site has had today, and yesterday.
fn expected_receipt(batch: Batch, edit used: [Int; 2], quota: Int) -> Text {
  var refused = List<Text>()
  for index, drawn in batch {
    day = Int(drawn.is_late)
    if drawn.sample.size is some(size) and used[day] + size <= quota {
      used[day] += size
    } else {
      reason = if drawn.sample is :unusable { "bad_address" } else { "day_full" }
      refused.push(json.object().put("index", index).put("reason", reason).finish())
    }
  }

  "\{\"accepted\":{batch.size - refused.size},\"refused\":[{refused.join(",")}]}"
}

test "a view is accepted exactly when it fits in what its day has left" (
  first_quota: Quota,
  steps: Steps,
) {
  set_time_limit(120s)
  with_server(() => {
    start(["SITE_DAY_BYTES={first_quota}"])
    ann = sign_up("ann")
    servers = List.filled_by(2, _ => add_server(ann, add_site(ann)))
    set_clock("02T09:00")
    var quota = first_quota, used = [[0; 2]; 2]
    for i, step in steps {
      match step {
        :post(is_other_site, batch, is_sent_twice) => {
          site = Int(is_other_site)
          receipt = expected_receipt(batch, edit used[site], quota)
          server = servers[site].with_header("idempotency-key", "{i}")
          for _ in 0..=Int(is_sent_twice) {
            expect post_views(server, batch.map(drawn => drawn.json())).body == receipt
          }
        }
        :crash_and_set(new_quota) => {
          quota = new_quota
          power_loss()
          start(["SITE_DAY_BYTES={quota}"])
        }
      }
    }
  })
}

// Each of the two views has 9 bytes.
fn post_two(server: TestClient) -> Reply {
  views = [view_of("a", "01T08:00"), view_of("b", "01T08:00")]
  post_views(server.with_header("idempotency-key", "k"), views)
}

test "whatever fails, senders who post at once share exactly one quota" {
  set_time_limit(120s)
  with_server(() => {
    start(["SITE_DAY_BYTES=30"])
    ann = sign_up("ann")
    site = add_site(ann)
    servers = List.filled_by(3, _ => add_server(ann, site))
    _ = simulate(() => tasks.map_index(3, i => post_two(servers[i])))
    expect servers.map(server => post_two(server).int_at("accepted")).sorted() == [0, 1, 2]
    expect ann.get("{site}/report").int_at("total.views") == 3
  })
}
