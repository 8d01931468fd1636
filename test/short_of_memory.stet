// Restarts the server with too little memory to take views. A new batch has to be put off with
// nothing saved, while a repeat still gets its first receipt. A scene has no limit on its memory.
import ./built_server { Report, Site, View }

fn check_views(site: Site, expected: Int) {
  if site.owner.get_json<Report>("/sites/{site.id}/report").total.views != expected {
    panic("the report has the wrong number of views")
  }
}

fn main() {
  var server = built_server.start()
  site = built_server.add_site()
  views = [View { visitor: "a", url: "/", referrer: "", at: Clock.now() }]
  first = site.send(views, "k")
  if built_server.receipt_in(first).accepted != 1 { panic("a view was refused") }
  server.stop()

  server = built_server.start_with_memory("32M")
  repeat = site.send(views, "k")
  if repeat.status != 200 or repeat.body != first.body { panic("a repeat lost its receipt") }
  put_off = site.send(views, "l")
  if put_off.status != 507 or put_off.json().at("error").text() != "memory" {
    panic("a new batch wasn't put off for want of memory")
  }

  if put_off.header("retry-after") != "60" { panic("the sender wasn't told when to try again") }
  check_views(site, 1)
  server.stop()

  server = built_server.start_with_memory("1G")
  site.post_all(views, "l")
  check_views(site, 2)
  server.stop()
}
