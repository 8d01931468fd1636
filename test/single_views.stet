// Sends the built server views one at a time, each under its own idempotency key, and more of them
// than the store allows a caller by default. Then it retries some after a kill.
import tasks
import ./built_server { Report, Site, View }

const view_count = 101_000
const sender_count = 100

fn post(site: Site, n: Int, at: Moment) {
  site.post_all([View { visitor: "v{n}", url: "/", referrer: "", at }], "view-{n}")
}

fn main() {
  var server = built_server.start()
  (site, now) = (built_server.add_site(), Clock.now())
  _ = tasks.map_index(sender_count, first => {
    for n in first..view_count by sender_count { post(site, n, now) }
  })

  server.kill_and_restart()
  for n in 0..view_count by 1_001 { post(site, n, now) }
  if site.owner.get_json<Report>("/sites/{site.id}/report").total.views != view_count {
    panic("a view was lost or counted twice")
  }

  server.stop()
}
