// Gives a server with 1G two open days that each have a million pages and fill their quota. Then it
// asks for one day's report by page, before and after a restart.
import json { Json }
import tasks
import time
import ./built_server { Site, View }

const day_size = 1_000_000

data Row { page: Text, views: Int }
data Report is Json { row_count: Int, rows: List<Row> }

fn page(n: Int) -> Text { "/{n.zero_pad(96)}" }

fn post_day(site: Site, first: Int, at: Moment) {
  for start in first..first + day_size by 1_000 {
    views = List.filled_by(1_000, i => {
      n = start + i
      View { visitor: "v{n}", url: page(n), referrer: "https://{n.zero_pad(27)}.org/", at }
    })

    site.post_all(views)
  }
}

fn check_reports(site: Site, at: Moment) {
  for by in ["page", "entry_page"] {
    for offset in [0, day_size - 1] {
      report = site.owner.get_json<Report>(
        "/sites/{site.id}/report?from={time.date(at)}&by={by}&limit=1&offset={offset}"
      )

      if report != (Report { row_count: day_size, rows: [Row { page: page(offset), views: 1 }] }) {
        panic("a row is wrong")
      }
    }
  }
}

fn main() {
  // Yesterday closes at midnight, and has to be posted by then.
  if time.date(Clock.now() + 3m) != time.date(Clock.now()) { _ = tasks.sleep(3m) }

  var server = built_server.start_with_memory("1G")
  (site, now) = (built_server.add_site(), Clock.now())
  post_day(site, day_size, now - 24h)
  post_day(site, 0, now)
  check_reports(site, now)
  server.stop()
  server = built_server.start_with_memory("1G")
  check_reports(site, now)
  server.stop()
}
