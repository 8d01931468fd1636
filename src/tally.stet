// The figures for some views, which can be added to those for other views.
import json { Json }
import server/store
import ./sketch { Estimate, Sketch }
import ./visits { Part }

// A visit and a bounce are counted along with the visit's first view.
pub type Tally {
  pub readonly views: Size = 0,
  pub readonly visits: Size = 0,
  pub readonly bounces: Size = 0,
  visitors: Sketch = Sketch(),
}
  claim @bounces <= @visits <= @views

pub Tally is store.Row
pub Tally is Equal

pub fn Tally.new() -> Tally { Tally {} }

pub fn Tally.count(edit self, visitor: u64, part: Part) {
  claim @views == old @views + 1
  claim @visits == old @visits + if part == :later { 0 } else { 1 }
  claim @bounces == old @bounces + if part == :bounce { 1 } else { 0 }

  @visitors.add(visitor)
  @views += 1
  if part is :bounce | :entry { @visits += 1 }
  if part is :bounce { @bounces += 1 }
}

pub fn Tally.merge(edit self, other: Tally) {
  claim @views == old @views + other.views
  claim @visits == old @visits + other.visits
  claim @bounces == old @bounces + other.bounces

  @visitors.merge(other.visitors)
  @views += other.views
  @visits += other.visits
  @bounces += other.bounces
}

type Rate = Decimal(4)

pub data Figures {
  views: Int,
  visits: Int,
  bounces: Int,
  bounce_rate: Rate?,  // none if there were no visits
  unique_visitors: Estimate,
}

pub Figures is Json { writes_null = true }

pub fn Tally.figures(self) -> Figures {
  claim result.views == @views and result.visits == @visits and result.bounces == @bounces
  claim result.unique_visitors.estimate <= @views

  whole: Rate = 1
  Figures {
    views: @views,
    visits: @visits,
    bounces: @bounces,
    bounce_rate: if @visits == 0 { none } else { whole.mul_div(@bounces, @visits, :half_up) },
    unique_visitors: @visitors.estimate(at_most: @views),
  }
}
