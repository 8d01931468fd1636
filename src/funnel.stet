// How far some visits got through a goal's steps, which can be added to that for other visits.
import json { Json }
import server/store
import ./goal { Steps }
import ./sketch { Estimate, Register, Sketch }
import ./tally { Rate, rate_of }

// `reached` has a number of visits for each step.
pub type Funnel { pub readonly reached: List<Size>, converters: Sketch }
  claim @reached.size > 0

  // allow(slow-guard): a goal has at most five steps.
  claim every step in 0..@reached.size {
    every earlier in 0..step { @reached[step] <= @reached[earlier] }
  }

pub Funnel is store.Row
pub Funnel is Equal

pub fn Funnel.new(steps: Steps) -> Funnel {
  claim result.reached.size == steps.size and every visits in result.reached { visits == 0 }

  Funnel { reached: List.filled(steps.size, 0), converters: Sketch() }
}

pub fn Funnel.conversions(self) -> Size { @reached[@reached.size - 1] }

// Counts one visit.
pub fn Funnel.count(edit self, visitor: u64, steps_reached: Size) {
  require steps_reached <= @reached.size
  claim @reached.size == (old @reached).size
  claim every step in 0..@reached.size {
    @reached[step] == (old @reached)[step] + Int(step < steps_reached)
  }

  claim every register: Register {
    @converters.rank(register) == max(
      (old @converters).rank(register),
      if steps_reached == @reached.size { sketch.rank_from(visitor, register) } else { 0 },
    )
  }

  if steps_reached == @reached.size { @converters.add(visitor) }
  for step in 0..steps_reached { @reached[step] += 1 }
}

pub fn Funnel.merge(edit self, other: Funnel) {
  require other.reached.size == @reached.size
  claim @reached.size == other.reached.size
  claim every step in 0..@reached.size {
    @reached[step] == (old @reached)[step] + other.reached[step]
  }

  claim every register: Register {
    @converters.rank(register)
      == max((old @converters).rank(register), other.converters.rank(register))
  }

  @converters.merge(other.converters)
  for step, visits in other.reached { @reached[step] += visits }
}

// A report with no goal leaves all of these out.
pub data GoalFigures is Json {
  reached: List<Size>? = none,
  conversions: Size? = none,
  conversion_rate: Rate?? = none,  // null if there were no visits
  unique_converters: Estimate? = none,
}

// `visits` includes those that reached no step.
pub fn Funnel.figures(self, visits: Size) -> GoalFigures {
  claim result.reached == @reached and result.conversions == @reached.last()
  claim (result.conversions, result.unique_converters) is (some(conversions), some(converters))
    and every count in @reached { converters.estimate <= conversions <= count }

  GoalFigures {
    reached: @reached,
    conversions: @conversions(),
    conversion_rate: some(rate_of(@conversions(), visits)),
    unique_converters: @converters.estimate(at_most: @conversions()),
  }
}
