// Has one site send a server with 1G over three times its quota of long pages. The default quota
// has to stop them, and another owner's views still have to be taken.
import ./built_server { View }

fn main() {
  server = built_server.start_with_memory("1G")
  (greedy, other, now) = (built_server.add_site("ann"), built_server.add_site("bo"), Clock.now())
  var accepted = 0, day_full = 0
  for first in 0..216_000 by 1_000 {
    views = List.filled_by(1_000, i => {
      n = first + i
      View { visitor: "v{n}", url: "/{n}".pad_end(2_000, 'a'), referrer: "", at: now }
    })

    receipt = greedy.post(views)
    accepted += receipt.accepted
    day_full += receipt.refused.count(each => each.reason == "day_full")
  }

  if accepted != 63_745 or day_full != 152_255 { panic("a day didn't take exactly its quota") }
  other.post_all([View { visitor: "v", url: "/", referrer: "", at: now }])
  server.stop()
}
