// Sends the built server more views than its memory holds. Only closing a day frees that memory, so
// there has to be room left for a step of closing. A script can't move the server's clock, so this
// asks for a report that needs about as much.
import exec
import io
import json
import tasks
import web
import ./built_server { Batch, Report, Site, View }

// The ways in which views can take up memory.
type Shape = long_pages | long_trails | long_tags

const sender_count = 4

// Its cleaned name is nearly the longest that a page may have.
fn long_page(n: Int) -> Text { "/{n}{" ".repeat(675)}a" }

fn batch_of(shape: Shape, name: Str, at: Moment) -> Batch {
  views = List.filled_by(1_000, i => {
    (visitor, url) = match shape {
      :long_pages => ("{name}-{i}", long_page(i))
      :long_trails => (copy name, long_page(i))
      :long_tags => ("{name}-{i}", "/{i}?utm_source={"t".repeat(253)}")
    }

    View { visitor, url, referrer: "", at }
  })

  Batch { views }
}

// Returns false if the batch was put off, with nothing saved.
fn post(site: Site, batch: Batch) -> Bool {
  sent = site.sender.send("/views", web.Request { method: "POST", body: :json(json.encode(batch)) })
  match sent.status() {
    some(200) => true
    some(503 | 507) => false
    else => panic("a batch was neither saved nor put off")
  }
}

// Posts until three batches have been put off, and returns how many views were saved.
fn fill(site: Site, shape: Shape, sender: Int) -> Int {
  var saved = 0, put_off = 0
  while put_off < 3 {
    batch = batch_of(shape, "{sender}-{saved}", Clock.now())
    if post(site, batch) { saved += batch.views.size } else { put_off += 1 }
  }

  saved
}

fn main() {
  for shape in Shape.all {
    server = built_server.start([exec.EnvVar { name: "STET_MEMORY", value: "200M" }])
    site = built_server.add_site()
    saved = tasks.map_index(sender_count, sender => fill(site, shape, sender)).sum()
    if not 25_000 <= saved < 1_000_000 { panic("memory didn't fill, or filled far too soon") }

    report = site.owner.get_json<Report>("/sites/{site.id}/report?by=page&limit=1000")
    if report.total.views != saved or report.rows.size != 1_000 { panic("views are lost") }
    built_server.stop(server)
    io.remove_tree("data")
  }
}
