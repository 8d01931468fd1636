// Sends the built server more views than its memory holds. Only closing a day frees that memory, so
// there has to be room left for a step of closing. A script can't move the server's clock, so this
// asks for a report that needs about as much.
import exec
import json
import web
import ./built_server { Batch, Report, Site, View }

// These would take over twice the memory limit.
const batch_count = 250

// Its cleaned name is nearly the longest that a page may have.
fn long_page(n: Int) -> Text { "/{n}{" ".repeat(675)}a" }

fn batch_of(batch: Int, at: Moment) -> Batch {
  views = List.filled_by(1_000, i => {
    View { visitor: "v{batch}-{i}", url: long_page(i), referrer: "", at }
  })

  Batch { views }
}

// Returns how many views were accepted.
fn post(site: Site, batch: Batch) -> Int {
  sent = site.sender.send("/views", web.Request { method: "POST", body: :json(json.encode(batch)) })
  match sent.status() {
    some(200) => batch.views.size
    some(503 | 507) => 0
    else => panic("a batch was neither saved nor put off")
  }
}

fn main() {
  server = built_server.start([exec.EnvVar { name: "STET_MEMORY", value: "200M" }])
  (site, now) = (built_server.add_site(), Clock.now())
  var accepted = 0
  for batch in 0..batch_count { accepted += post(site, batch_of(batch, now)) }
  if not 30_000 <= accepted < 100_000 { panic("memory didn't fill, or filled far too soon") }

  report = site.owner.get_json<Report>("/sites/{site.id}/report?by=page&limit=1000")
  if report.total.views != accepted or report.rows.size != 1_000 { panic("views are lost") }
  built_server.stop(server)
}
