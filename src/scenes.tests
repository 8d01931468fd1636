// Steps for the tests that run the real server on a simulated network, disk and clock. A scene
// begins on 2027-03-01, just after 09:00 UTC.
import json
import time
import server/scenarios { Reply, TestClient, anonymous, as_user, checkpoint, move_clock, wait }
import ./main as server
import ./report_lines { row_lines, total_line }

pub fn with_server(scene: fn()) { scenarios.run(server.main, scene) }

pub fn sign_up(name: Str) -> TestClient {
  as_user(name).with_login(anonymous().post("/join", "name={name}&password={name}+password", :form))
}

pub fn log_in(name: Str) -> TestClient {
  as_user(name)
    .with_login(anonymous().post("/login", "name={name}&password={name}+password", :form))
}

// Returns the new site's path.
pub fn add_site(owner: TestClient, domain: Str = "example.com", time_zone: Str = "UTC") -> Text {
  body = json.object().put("domain", domain).put("time_zone", time_zone).finish()
  "/sites/{owner.post("/sites", body).text_at("id")}"
}

// Returns a client that signs in with a new key of the site at this path.
pub fn add_server(owner: TestClient, site: Str) -> TestClient {
  key = owner.post("{site}/keys", `{"label":"web"}`).text_at("key")
  as_user("{owner.name}'s server").with_header("authorization", "Bearer {key}")
}

// The JSON of a goal that goes from anywhere in /shop, through /cart, to /thanks.
pub const buy_goal = """
  \{"name": "buy", "steps": [\{"page": "https://www.example.com/shop/", "below": true},
    \{"page": "/cart?x=1"}, \{"page": "/thanks"}]}
  """

pub fn add_goal(owner: TestClient, site: Str, name: Str, pages: [Str]) -> Reply {
  steps = pages.map(page => json.object().put("page", page).finish())
  owner.post("{site}/goals", "\{\"name\":{json.quote(name)},\"steps\":[{steps.join(",")}]}")
}

// Replaces the other pages of a step of the goal `buy`.
pub fn put_also(owner: TestClient, site: Str, step: Int, pages: [Str]) -> Reply {
  owner.put("{site}/goals/buy/steps/{step}", json.object().put("also", pages).finish())
}

// A view's JSON. `at` is a time in March 2027, such as "01T08:30".
pub fn view_of(visitor: Str, at: Str, url: Str = "/", referrer: Str = "") -> Text {
  json.object()
    .put("visitor", visitor)
    .put("at", "2027-03-{at}:00Z")
    .put("url", url)
    .put("referrer", referrer)
    .finish()
}

// Sets the clock to a time in March 2027, and lets the server's jobs notice.
pub fn set_clock(at: Str) {
  wanted = time.parse("2027-03-{at}:00Z") else panic("that isn't a time")
  move_clock(wanted - Moment.from_ms(checkpoint().at))
  wait(3s)
}

pub fn post_views(server: TestClient, views: [Text]) -> Reply {
  server.post("/views", "\{\"views\":[{views.join(",")}]}")
}

// A report's rows and its total, as report_lines.tests writes them.
pub fn rows_of(report: Reply) -> List<Text> { row_lines(report.body) }
pub fn total_of(report: Reply) -> Text { total_line(report.body) }
