// The figures for some views, which can be added to those for other views.
import json { Json }
import server/store
import ./sketch { Estimate, Register, Sketch }
import ./visits { Part }

// A visit and a bounce are counted along with the visit's first view.
pub type Tally {
  pub readonly views: Size = 0,
  pub readonly visits: Size = 0,
  pub readonly bounces: Size = 0,
  visitors: Sketch = Sketch(),
}
  claim @bounces <= @visits <= @views

pub Tally is store.Row
pub Tally is Equal

pub fn Tally.new() -> Tally {
  claim result.views == 0 and every register: Register { result.rank(register) == 0 }

  Tally {}
}

pub spec fn Tally.rank(self, register: Register) -> Int { @visitors.rank(register) }

pub fn Tally.count(edit self, visitor: u64, part: Part) {
  claim @views == old @views + 1
  claim @visits == old @visits + if part == :later { 0 } else { 1 }
  claim @bounces == old @bounces + if part == :bounce { 1 } else { 0 }
  claim every register: Register {
    @rank(register) == max((old self).rank(register), sketch.rank_from(visitor, register))
  }

  @visitors.add(visitor)
  @views += 1
  if part is :bounce | :entry { @visits += 1 }
  if part is :bounce { @bounces += 1 }
}

pub fn Tally.merge(edit self, other: Tally) {
  claim @views == old @views + other.views
  claim @visits == old @visits + other.visits
  claim @bounces == old @bounces + other.bounces
  claim every register: Register {
    @rank(register) == max((old self).rank(register), other.rank(register))
  }

  @visitors.merge(other.visitors)
  @views += other.views
  @visits += other.visits
  @bounces += other.bounces
}

// Someone who comes back on another day leaves the sketch of both days as it would have been if
// they hadn't. Nothing calls this, but it's proved.
pub fn coming_back_adds_no_visitor(
  take one_day: Tally,
  take other_day: Tally,
  visitor: u64,
  first: Part,
  again: Part,
) -> ProofOnly<Bool> {
  claim result

  var came_once = one_day, later = other_day
  came_once.count(visitor, first)
  var came_twice = copy came_once
  came_once.merge(later)
  later.count(visitor, again)
  came_twice.merge(later)
  proof_only(every register: Register { came_twice.rank(register) == came_once.rank(register) })
}

pub type Rate = Decimal(4)

// Returns none if there were no visits.
pub fn rate_of(count: Size, visits: Size) -> Rate? {
  whole: Rate = 1
  if visits == 0 { none } else { whole.mul_div(count, visits, :half_up) }
}

pub data Figures {
  views: Int,
  visits: Int,
  bounces: Int,
  bounce_rate: Rate?,  // none if there were no visits
  unique_visitors: Estimate,
}

pub Figures is Json { writes_null = true }

pub fn Tally.figures(self) -> Figures {
  claim result.views == @views and result.visits == @visits and result.bounces == @bounces
  claim result.unique_visitors.estimate <= @views
  claim identical(result.unique_visitors, @visitors.estimate(at_most: @views))
  claim (result.bounce_rate is none) == (@visits == 0)

  Figures {
    views: @views,
    visits: @visits,
    bounces: @bounces,
    bounce_rate: rate_of(@bounces, @visits),
    unique_visitors: @visitors.estimate(at_most: @views),
  }
}
