import ./source { Channel }

fn view_at(after: Duration, page: Str = "/", channel: Channel = :direct) -> View {
  View { at: Moment.epoch() + after, page, source: Source { channel, name: channel.name } }
}

fn trail_of(views: [View]) -> Trail {
  var trail = Trail()
  for view in views { trail.add(view) }
  trail
}

test "a pause of over 30 minutes splits a visit, and one of exactly 30 doesn't" {
  direction = each(1, -1)
  expect trail_of([view_at(0s), view_at(30m * direction)]).visits.size == 1
  expect trail_of([view_at(0s), view_at((30m + 1us) * direction)]).visits.size == 2
}

test "a late view joins two bounces into one visit that isn't" {
  var trail = trail_of([view_at(0m, "/a", :search), view_at(60m, "/c", :social)])
  expect trail.visits.count(visit => visit.is_bounce()) == 2
  trail.add(view_at(30m, "/b"))
  expect trail.visits is [visit]
    and not visit.is_bounce()
    and visit.entry == view_at(0m, "/a", :search)
    and visit.later.map(view => view.page).sorted() == ["/b", "/c"]
}

test "of two views at one time, the one from outside is the entry" {
  (landing, next) = (view_at(0s, "/z", :direct), view_at(0s, "/a", :internal))
  expect trail_of([landing, next]).visits[0].entry == landing
  expect trail_of([next, landing]).visits[0].entry == landing
}

type Slot = Int where 0 <= it <= 24

// The plain way: sort all the views, and cut at each long pause.
test "views in any order give the visits that sorting them would" (
  drawn: List<(Slot, Bool, Channel)>,
) {
  views = drawn.map(
    ((slot, is_home, channel)) => view_at(10m * slot, if is_home { "/" } else { "/a" }, channel)
  )
  var expected = List<List<View>>()
  for view in views.sorted_by(view => (view.at, Int(view.source.channel), view.page[..])) {
    if expected.last()?.last() is some(previous) and view.at - previous.at <= 30m {
      expected[expected.size - 1].push(view)
    } else {
      expected.push([view])
    }
  }

  visits = trail_of(views).visits
  expect visits.size == expected.size
  for i, run in expected {
    expect visits[i].entry == run[0] and visits[i].last_at == run[run.size - 1].at
    expect visits[i].later.map(view => (view.at else panic("it has a time"), view.page)).sorted()
      == run[1..].map(view => (view.at, view.page)).sorted()
  }
}
