// A goal is some pages that a visit should go through in order. This says how far a visit got.
import json { Json }
import time { Date }
import ./visits { TimedView }

pub type Name = Text
  where 1 <= it.size <= 64 and it.bytes.all(byte => byte is 'a'..='z' | '0'..='9' | '-' | '_'),
    "must have 1 to 64 characters from a-z, 0-9, - and _"

// The other pages that match a step, as when its own has moved.
pub type Also = List<Text> where it.size <= 4

pub data Step is Json { page: Text, below: Bool = false, also: Also = [] }
pub type Steps = List<Step> where 1 <= it.size <= 5

// Its figures are stored under `id`, so that a new goal can take its name while they're erased.
// That's as random as a site's id, so no other goal or site has it.
pub data Goal {
  id: Text,
  steps: Steps,
  first_date: Date,

  // A closed day's visits take a while to be counted for good, and its figures mustn't change
  // meanwhile. So when a step changes, each such day keeps here the steps that it closed with.
  closed_with: Map<Date, Steps> = Map(),
}

// The steps by which a day's trails are counted.
pub fn Goal.steps_on(self, date: Date) -> read Steps { @closed_with.get(date) else @steps }

// Replaces a step's other pages, for every day but those in `closed`.
pub fn Goal.with_also(self, index: Size, also: Also, closed: [Date]) -> Goal {
  require index < @steps.size
  claim result.id == @id and result.first_date == @first_date and result.steps.size == @steps.size
  claim every at, step in @steps {
    result.steps[at] == if at == index { Step { ..step, also } } else { step }
  }

  claim every date: Date {
    result.steps_on(date) == if closed.has(date) { @steps_on(date) } else { result.steps }
  }

  var closed_with = Map<Date, Steps>()
  for date in closed { closed_with[date] = @steps_on(date) }
  var steps = @steps
  steps[index].also = also
  Goal { ..self, steps, closed_with }
}

// A goal keeps its id, its first date, and each step's `page` and `below`.
pub fn Goal.may_follow(self, was: Goal) -> Bool {
  @id == was.id
    and @first_date == was.first_date
    and @steps.map(step => (step.page, step.below))
      == was.steps.map(step => (step.page, step.below))
}

fn Step.matches(self, page: Str) -> Bool {
  @matches_by(@page, page) or @also.any(other => @matches_by(other, page))
}

// Both pages are cleaned, so only a host's root ends in a slash, and only a page on the site's own
// host begins with one.
fn Step.matches_by(self, listed: Str, seen: Str) -> Bool {
  rest = seen.strip_prefix(listed) else return false
  rest.is_empty() or (@below and (rest.starts_with("/") or listed.ends_with("/")))
}

// Whether some views match the first `count` steps in order of time, with none later than `end`.
spec fn reaches(steps: [Step], count: Int, views: [TimedView], end: Moment) -> Bool {
  if count <= 0 { return true }
  count <= steps.size and any view in views {
    view.at <= end
      and steps[count - 1].matches(view.page)
      and reaches(steps, count - 1, views, view.at)
  }
}

// How many of the steps a visit with these views reached. They may be in any order.
pub fn steps_reached(steps: [Step], views: [TimedView]) -> Size {
  claim result <= steps.size

  // Some choice of views gets that far, and none gets further.
  claim result == 0 or any end: Moment { reaches(steps, result, views, end) }
  claim every end: Moment { not reaches(steps, result + 1, views, end) }

  // Taking each step as early as possible leaves the most views for the others.
  var since: Moment? = none
  for taken, step in steps {
    invariant every end: Moment {
      reaches(steps, taken, views, end) == ((since else end) <= end)
    }

    since = first_match(step, views, since)
    if since is none { return taken }
  }

  steps.size
}

spec fn can_serve(view: TimedView, step: Step, since: Moment?) -> Bool {
  (since else view.at) <= view.at and step.matches(view.page)
}

fn first_match(step: Step, views: [TimedView], since: Moment?) -> Moment? {
  claim result is none or any view in views { can_serve(view, step, since) and result == view.at }
  claim every view in views {
    if can_serve(view, step, since) { result is some(at) and at <= view.at }
  }

  var first: Moment? = none
  for view in views {
    if (since else view.at) <= view.at <= (first else view.at) and step.matches(view.page) {
      first = view.at
    }
  }

  first
}
