// Gives a site 20 of the largest goals, in which each step has five pages of 2,048 bytes that
// differ only at their ends. Then it changes every step, and asks for reports before and after a
// kill.
import json { Json }
import ./built_server { Report, Site, Step, View }

const visitors = 20

data Listed { steps: List<Step> }
data Goals is Json { goals: List<Listed> }

fn long_page(step: Int, n: Int) -> Text { "/".pad_end(2_046, 'a') + "{step}{n}" }

fn four_from(step: Int, first: Int) -> List<Text> {
  List.filled_by(4, i => long_page(step, first + i))
}

fn steps_with_others_from(first: Int) -> List<Step> {
  List.filled_by(5, step => Step {
    page: long_page(step, 0),
    below: true,
    also: four_from(step, first),
  })
}

fn check_conversions(site: Site, expected: Int) {
  for goal in 0..20 {
    report = site.owner.get_json<Report>("/sites/{site.id}/report?goal={goal}&by=page")
    if report.total.conversions != expected { panic("the conversions are wrong") }
  }
}

fn main() {
  var server = built_server.start()
  (site, at) = (built_server.add_site(), Clock.now())
  for goal in 0..20 { site.add_goal("{goal}", steps_with_others_from(1)) }

  // Each visitor has the most views that one may, all of pages that only the new lists have.
  for visitor in 0..visitors {
    views = List.filled_by(1_000, i => {
      View { visitor: "v{visitor}", url: long_page(i % 5, 8), referrer: "", at }
    })

    site.post_all(views)
  }

  check_conversions(site, 0)
  for goal in 0..20 {
    for step in 0..5 { site.set_also("{goal}", step + 1, four_from(step, 5)) }
  }

  server.kill_and_restart()
  check_conversions(site, visitors)
  goals = site.owner.get_json<Goals>("/sites/{site.id}/goals").goals
  if goals != List.filled(20, Listed { steps: steps_with_others_from(5) }) {
    panic("a page is lost")
  }

  server.stop()
}
