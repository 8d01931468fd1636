// Sends a server with the least memory that README.md allows a whole day's quota of views, from
// several senders at once. That's more than it could keep in memory. It may put off a batch, but
// has to take it soon after with no day closed, and still give a report.
import io
import tasks
import ./built_server { Receipt, Report, Site, View }

// The ways in which views can take up memory.
type Shape = long_pages | long_trails | long_tags

const sender_count = 4

// Its cleaned name is nearly the longest that a page may have.
fn long_page(n: Int) -> Text { "/{n}{" ".repeat(675)}a" }

fn batch_of(shape: Shape, name: Str, at: Moment) -> List<View> {
  List.filled_by(1_000, i => {
    (visitor, url) = match shape {
      :long_pages => ("{name}-{i}", long_page(i))
      :long_trails => (copy name, long_page(i))
      :long_tags => ("{name}-{i}", "/{i}?utm_source={"t".repeat(253)}")
    }

    View { visitor, url, referrer: "", at }
  })
}

fn post_until_taken(site: Site, views: [View]) -> Receipt {
  for _ in 0..60 {
    reply = site.send(views)
    if reply.status is not 503 | 507 { return built_server.receipt_in(reply) }
    if tasks.sleep(500ms) is not :woke { break }
  }

  panic("views are put off for good")
}

// Posts until the day is full, and returns how many views were saved.
fn fill(site: Site, shape: Shape, sender: Int, at: Moment) -> Int {
  var saved = 0
  loop {
    receipt = post_until_taken(site, batch_of(shape, "{sender}-{saved}", at))
    saved += receipt.accepted
    if receipt.refused.any(each => each.reason != "day_full") { panic("a view was refused") }
    if not receipt.refused.is_empty() { return saved }
  }
}

fn main() {
  for shape in Shape.all {
    server = built_server.start_with_memory("200M")
    (site, now) = (built_server.add_site(), Clock.now())
    saved = tasks.map_index(sender_count, sender => fill(site, shape, sender, now)).sum()
    if not 62_000 <= saved < 1_000_000 { panic("the day didn't fill, or filled too soon") }

    report = site.owner.get_json<Report>("/sites/{site.id}/report?by=page&limit=1000")
    if report.total.views != saved or report.rows.size != 1_000 { panic("views are lost") }
    server.stop()
    io.remove_tree("data")
  }
}
