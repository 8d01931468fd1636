// Sends the built server the most views that a day may have, each with its own visitor, page and
// source, and asks for its largest reports after a kill.
import exec
import json { Json }
import settings
import unix
import web

data Login is Json { name: Text, password: Text }
data Joined is Json { token: Text }
data Site is Json { id: Text }
data Key is Json { key: Text }
data View { visitor: Text, url: Text, referrer: Text, at: Moment }
data Batch is Json { views: List<View> }
data Receipt is Json { accepted: Int }
data Visitors { estimate: Int }
data Figures { views: Int, bounces: Int, unique_visitors: Visitors }
data Report is Json { total: Figures, row_count: Int, rows: List<Figures> }

const batch_size = 1_000
const day_size = 1_000_000

fn batch_from(first: Int, at: Moment) -> Batch {
  views = List.filled_by(batch_size, i => {
    n = first + i
    View { visitor: "v{n}", url: "/page/{n}", referrer: "https://site{n}.example/", at }
  })

  Batch { views }
}

// Starts the server, and waits until it says that it's ready.
fn start() -> exec.Child {
  program = settings.program("PROGRAM") else panic("PROGRAM isn't set")
  options = exec.Start { output: :pipe, overrides: exec.any_environment() }
  :started(server) = exec.start(program, options) else panic("the server didn't start")
  if Exec.stream(server, :output)?.next() is none { panic("the server didn't start") }
  server
}

fn main() {
  url = settings.url("URL") else panic("URL isn't set")
  var api = web.Client { site: web.site(url), timeout: 60s }, server = start()
  login = Login { name: "ann", password: "a long password" }
  token = api.post_json<Joined>("/join", json.encode(login)).token
  api.auth = web.bearer_from_secret(copy token, url)
  site = api.post_json<Site>("/sites", `{"domain":"example.com"}`)
  key = api.post_json<Key>("/sites/{site.id}/keys", `{"label":"web"}`).key
  sender = web.Client { site: web.site(url), auth: web.bearer_from_secret(copy key, url) }
  now = Clock.now()
  for first in 0..=day_size by batch_size {
    accepted = sender.post_json<Receipt>("/views", json.encode(batch_from(first, now))).accepted
    expected = if first < day_size { batch_size } else { 0 }
    if accepted != expected { panic("a day didn't take exactly its quota") }
  }

  _ = exec.stop(server, :kill, 0s)
  server = start()
  for by in ["page", "entry_page", "source"] {
    report = api.get_json<Report>("/sites/{site.id}/report?by={by}&limit=1000")
    if report.total.views != day_size or report.total.bounces != day_size {
      panic("views are lost")
    }

    if report.row_count != day_size or report.rows.size != 1_000 { panic("rows are lost") }

    // The site's hash key is random, so this allows six standard errors.
    if report.total.unique_visitors.estimate < 904_000 { panic("the estimate is far off") }
  }

  // On Windows, :term is a kill.
  stopped = exec.stop(server, :term, 10s)
  if stopped is not :exited(0) and Process.system() is not :windows {
    panic("the server didn't stop cleanly")
  }
}
