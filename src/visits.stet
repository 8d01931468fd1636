// Stitches one visitor's views into visits, in whatever order they arrive.
import server/store
import ./source { Source }

// A longer pause than this ends a visit.
const max_pause = 30m

pub data View { at: Moment, page: Text, source: Source }

// The bytes that it uses of its day's quota. Its own source counts, whichever visit it joins.
pub fn View.size(self) -> Int { @page.size + @source.name.size }

// A view that isn't its visit's first. Their times weren't saved before there were goals.
pub data LaterView { page: Text, at: Moment? }

// The whole visit is credited to the source of its first view. `later` has its other views, in no
// particular order.
pub type Visit { pub readonly entry: View, pub readonly later: List<LaterView>, last_at: Moment }
  claim @entry.at <= @last_at

pub Visit is Equal

pub Visit is store.Row {
  version = 2
  fn upgrade(take saved: VisitV1) -> Visit {
    later = saved.later_pages.map(page => LaterView { page, at: none })
    Visit { entry: saved.entry, later, last_at: saved.last_at }
  }
}

type VisitV1 { entry: View, later_pages: List<Text>, last_at: Moment }
  claim @entry.at <= @last_at

pub VisitV1 is store.Row

// One visitor's visits on one day, earliest first.
pub type Trail { pub readonly visits: List<Visit> }
  // A long pause lies between any two visits, so no moment belongs to both.
  // allow(slow-guard): a day has room for only 50 visits.
  claim every j in 0..@visits.size {
    every i in 0..j { @visits[j].entry.at - @visits[i].last_at > 30m }
  }

pub Trail is store.Row
pub Trail is Equal

pub fn Trail.new() -> Trail {
  claim result.visits.is_empty()

  Trail { visits: [] }
}

pub fn Trail.view_count(self) -> Int { @visits.sum(visit => 1 + visit.later.size) }

pub fn Visit.is_bounce(self) -> Bool { @later.is_empty() }

pub data TimedView { page: Str, at: Moment }

// All of its views, in no particular order.
pub fn Visit.timed_views(self) -> List<TimedView> {
  var views: List<TimedView> = [TimedView { page: @entry.page, at: @entry.at }]
  for view in @later {
    at = view.at else panic("no goal counts a day that has views without times")
    views.push(TimedView { page: view.page, at })
  }

  views
}

// What a view is to its visit: the only one, the first of several, or one of the others.
pub type Part = bounce | entry | later

pub data CountedView { page: Str, source: read Source, part: Part, visit: read Visit }

// Lists each view as the figures count it, under the source of its visit. A closing day saves its
// place in this list, so the order can't change.
pub fn Trail.counted_views(self) -> List<CountedView> {
  claim result.size == @visits.sum(views_in)
  claim result.count(view => view.part != :later) == @visits.size
  claim result.count(view => view.part == :bounce) == count_bounces(@visits)
  claim every page: Text {
    result.count(view => view.page == page) == views_of(@visits, page)
  }

  var views = List<CountedView>()
  for visit in @visits {
    part: Part = if visit.is_bounce() { :bounce } else { :entry }
    views.push(CountedView { page: visit.entry.page, source: visit.entry.source, part, visit })
    for later in visit.later {
      views.push(CountedView { page: later.page, source: visit.entry.source, part: :later, visit })
    }
  }

  views
}

spec fn views_in(visit: Visit) -> Int { 1 + visit.later.size }

spec fn Visit.views_of(self, page: Str) -> Int {
  Int(@entry.page == page) + @later.count(view => view.page == page)
}

spec fn views_of(visits: [Visit], page: Str) -> Int { visits.sum(visit => visit.views_of(page)) }

// Whether `joined` runs from the earliest of this view and the visits near it to the latest.
spec fn spans(joined: Visit, view: View, visits: [Visit]) -> Bool {
  joined.entry.at <= view.at <= joined.last_at
    and (every visit in visits {
      if is_near(visit, view.at) { covers(joined, visit) }
    })
    and (joined.entry == view
      or any visit in visits { is_near(visit, view.at) and joined.entry == visit.entry })
    and (joined.last_at == view.at
      or any visit in visits { is_near(visit, view.at) and joined.last_at == visit.last_at })
}

spec fn covers(outer: Visit, inner: Visit) -> Bool {
  outer.entry.at <= inner.entry.at and inner.last_at <= outer.last_at
}

spec fn count_near(visits: [Visit], time: Moment) -> Int {
  visits.count(visit => is_near(visit, time))
}

spec fn count_far_bounces(visits: [Visit], time: Moment) -> Int {
  visits.count(visit => views_in(visit) == 1 and not is_near(visit, time))
}

spec fn count_bounces(visits: [Visit]) -> Int { visits.count(visit => views_in(visit) == 1) }

spec fn is_near(visit: Visit, time: Moment) -> Bool {
  visit.entry.at - time <= 30m and time - visit.last_at <= 30m
}

// Makes one visit of this view and all the visits that are within a pause of it.
pub fn Trail.add(edit self, take view: View) {
  spec before = old @visits
  spec when = (old view).at

  // No view is lost or counted twice.
  claim @visits.sum(views_in) == before.sum(views_in) + 1

  // The visits near it become one, which is a bounce only if there were none.
  claim @visits.size == before.size - count_near(before, when) + 1
  claim count_bounces(@visits)
    == count_far_bounces(before, when) + if count_near(before, when) == 0 { 1 } else { 0 }

  // Each page keeps its views, and the other visits stay as they were.
  claim every page: Text {
    views_of(@visits, page) == views_of(before, page) + Int((old view).page == page)
  }

  claim every visit in before { is_near(visit, when) or @visits.has(visit) }

  // The new view is in the joined visit, whose entry is the earliest of its views, with that view's
  // page and source.
  claim any visit in @visits { spans(visit, old view, before) }

  time = view.at
  at = @visits.find_where(visit => time - visit.last_at <= max_pause) else @visits.size
  var joined = Visit { entry: view, later: [], last_at: time }
  while at < @visits.size and @visits[at].entry.at - time <= max_pause {
    invariant at <= @visits.size <= before.size and joined.entry.at <= time <= joined.last_at
    invariant every i in 0..at { joined.entry.at - @visits[i].last_at > 30m }
    invariant every i in at..@visits.size { time - @visits[i].last_at <= 30m }
    invariant every i in at..@visits.size {
      joined.last_at == time or @visits[i].entry.at - joined.last_at > 30m
    }

    invariant @visits.sum(views_in) + views_in(joined) == before.sum(views_in) + 1
    invariant @visits.size - count_near(@visits, time) == before.size - count_near(before, time)
    invariant count_far_bounces(@visits, time) == count_far_bounces(before, time)
    invariant (views_in(joined) == 1) == (@visits.size == before.size)

    // Each page's views are in the visits that are left, or else in the joined one.
    invariant every page: Text {
      views_of(@visits, page) + joined.views_of(page)
        == views_of(before, page) + Int((old view).page == page)
    }

    invariant every visit in before {
      @visits.has(visit) or (is_near(visit, time) and covers(joined, visit))
    }

    invariant every visit in @visits { before.has(visit) }
    invariant joined.entry == old view
      or any visit in before { is_near(visit, time) and joined.entry == visit.entry }

    invariant joined.last_at == time
      or any visit in before { is_near(visit, time) and joined.last_at == visit.last_at }

    joined = join(@visits.remove(at), joined)
  }

  prove every visit in @visits { not is_near(visit, time) }
  prove count_far_bounces(@visits, time) == count_bounces(@visits)
  prove spans(joined, old view, before)
  @visits.insert(at, joined)
}

fn join(take one: Visit, take other: Visit) -> Visit {
  claim views_in(result) == views_in(old one) + views_in(old other)
  claim every page: Text {
    result.views_of(page) == (old one).views_of(page) + (old other).views_of(page)
  }

  claim result.entry == (old one).entry or result.entry == (old other).entry
  claim result.entry.at == min((old one).entry.at, (old other).entry.at)
  claim result.last_at == max((old one).last_at, (old other).last_at)

  Visit { entry: mine, later: my_later, last_at: my_last } = take one
  Visit { entry: theirs, later: their_later, last_at: their_last } = take other
  (entry, displaced) = if comes_first(mine, theirs) { (mine, theirs) } else { (theirs, mine) }
  var later = my_later
  later.append(their_later)
  later.push(LaterView { page: displaced.page, at: displaced.at })
  Visit { entry, later, last_at: max(my_last, their_last) }
}

// Logs often have only whole seconds, so ties are settled by the views themselves and never by
// their arrival. `Channel` lists `internal` last, so a view from outside comes before one from
// another of the site's pages.
fn comes_first(one: View, other: View) -> Bool {
  if one.at != other.at { return one.at < other.at }
  (Int(one.source.channel), one.page[..], one.source.name[..])
    <= (Int(other.source.channel), other.page[..], other.source.name[..])
}
