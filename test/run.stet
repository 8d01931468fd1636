// Sends the built server the most views that a day may have, each with its own visitor, page and
// source, and asks for its largest reports after a kill, with and without a goal.
import ./built_server { Receipt, Report, Step, View }

const batch_size = 1_000
const day_size = 1_000_000

fn batch_from(first: Int, at: Moment) -> List<View> {
  // The first two batches are nearly the 4 MiB that one may be.
  query = if first <= batch_size { "?{"q".repeat(4_000)}" } else { "" }
  List.filled_by(batch_size, i => {
    n = first + i
    View { visitor: "v{n}", url: "/page/{n}{query}", referrer: "https://site{n}.example/", at }
  })
}

fn main() {
  var server = built_server.start()
  (site, now) = (built_server.add_site(), Clock.now())
  for first in 0..=day_size by batch_size {
    var body = built_server.body_of(batch_from(first, now))
    if first == batch_size { body = body.replace("qqqqqq", `\ud83d`) }  // It has to be mended.
    accepted = site.sender.post_json<Receipt>("/views", body).accepted
    expected = if first < day_size { batch_size } else { 0 }
    if accepted != expected { panic("a day didn't take exactly its quota") }
  }

  server.kill_and_restart()
  for by in ["page", "entry_page", "source"] {
    report = site.owner.get_json<Report>("/sites/{site.id}/report?by={by}&limit=1000")
    if report.total.views != day_size or report.total.bounces != day_size {
      panic("views are lost")
    }

    if report.row_count != day_size or report.rows.size != 1_000 { panic("rows are lost") }

    // The site's hash key is random, so this allows six standard errors.
    if report.total.unique_visitors.estimate < 904_000 { panic("the estimate is far off") }
  }

  site.add_goal("any", List.filled(5, Step { page: "/", below: true }))
  for by in ["page", "entry_page", "source"] {
    report = site.owner.get_json<Report>("/sites/{site.id}/report?by={by}&limit=1000&goal=any")
    if report.total.conversions != day_size or report.row_count != day_size {
      panic("conversions are lost")
    }
  }

  server.stop()
}
