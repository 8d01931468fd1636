// Sends a server with 1G an ordinary day of a million views, for a site with 20 goals, and asks for
// their reports after a kill. Half of the goals are made after the views, and one is then changed.
import json { Json }
import ./built_server { Site, Step, View }

const day_size = 1_000_000
const visit_size = 4
const visit_count = day_size / visit_size

data Figures { visits: Int, reached: List<Int>, conversions: Int }
data Report is Json { total: Figures, rows: List<Figures> }

fn add_goal(site: Site, number: Int) {
  site.add_goal("goal-{number}", [
    Step { page: "/", below: true },
    Step { page: "/shop", below: true },
    Step { page: "/cart" },
    Step { page: "/thanks", below: true },
    Step { page: "/thanks/{number}" },
  ])
}

// One visit in five sees the cart, and every other one of those converts for one of the goals.
fn view_at(n: Int, start: Moment) -> View {
  (visit, place) = (n / visit_size, n % visit_size)
  url = match place {
    2 if visit % 5 == 0 => "/cart"
    3 if visit % 10 == 0 => "/thanks/{visit / 10 % 20}"
    else => "/shop/item-{n % 971}"
  }

  View {
    visitor: "v{visit}",
    url,
    referrer: "https://site{visit % 47}.example/",
    at: start + 1ms * place,
  }
}

fn main() {
  var server = built_server.start_with_memory("1G")
  site = built_server.add_site()
  start = Moment.from_seconds(Clock.now().seconds())  // so that no visit spans midnight
  for number in 0..10 { add_goal(site, number) }
  for first in 0..day_size by 1_000 {
    site.post_all(List.filled_by(1_000, i => view_at(first + i, start)))
  }

  for number in 10..20 { add_goal(site, number) }
  server.kill_and_restart()
  reached = [1, 1, 5, 10, 200].map(one_in => visit_count / one_in)
  for number in 0..20 {
    by = ["date", "page", "entry_page", "source", "channel"][number % 5]
    report =
      site.owner.get_json<Report>("/sites/{site.id}/report?goal=goal-{number}&by={by}&limit=1000")
    if report.total.visits != visit_count or report.total.reached != reached {
      panic("the total is wrong")
    }

    if report.rows.sum(row => row.conversions) != reached[4] { panic("the rows don't add up") }
  }

  site.set_also("goal-0", 5, List.filled_by(4, i => "/thanks/{i + 1}"))
  changed = site.owner.get_json<Report>("/sites/{site.id}/report?goal=goal-0&by=source")
  if changed.total.conversions != 5 * reached[4] { panic("the other pages aren't counted") }
  server.stop()
}
