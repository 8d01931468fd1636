// Sends the built server views one at a time, each under its own idempotency key, and more of them
// than the store allows a caller by default. Then it retries some after a kill.
import exec
import json
import tasks
import web
import ./built_server { Batch, Receipt, Report, View }

const view_count = 101_000
const sender_count = 100

fn post(sender: web.Client, n: Int, at: Moment) {
  batch = Batch { views: [View { visitor: "v{n}", url: "/", referrer: "", at }] }
  keyed = web.Client { ..sender, headers: [("idempotency-key", "view-{n}")] }
  if keyed.post_json<Receipt>("/views", json.encode(batch)).accepted != 1 {
    panic("a view was refused")
  }
}

fn main() {
  var server = built_server.start()
  (site, now) = (built_server.add_site(), Clock.now())
  _ = tasks.map_index(sender_count, first => {
    for n in first..view_count by sender_count { post(site.sender, n, now) }
  })

  _ = exec.stop(server, :kill, 0s)
  server = built_server.start()
  for n in 0..view_count by 1_001 { post(site.sender, n, now) }
  if site.owner.get_json<Report>("/sites/{site.id}/report").total.views != view_count {
    panic("a view was lost or counted twice")
  }

  built_server.stop(server)
}
