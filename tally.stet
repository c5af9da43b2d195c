// Running totals of the flows under one limit. They give a level that's safe until the next update,
// in a time that doesn't depend on how many flows there are.

import math { ExactSum }
import ./flows { Demand, NonNegative, Positive }
import ./levels { Level }

// The sums are exact, or else a huge flow that came and went would take the small ones with it.
pub type Tally {
  count: F64 = 0.0,
  weights: ExactSum = ExactSum.new(),
  minimums: ExactSum = ExactSum.new(),
  maximums: ExactSum = ExactSum.new(),
}

pub fn Tally.new(demands: [Demand]) -> Tally {
  var tally = Tally {}
  for demand in demands { tally.add(demand) }

  tally
}

pub fn Tally.add(edit self, demand: Demand) { @count_in(demand, 1.0) }

pub fn Tally.remove(edit self, demand: Demand) { @count_in(demand, -1.0) }

fn Tally.count_in(edit self, demand: Demand, sign: F64) {
  @count += sign
  @weights.add(sign * demand.weight)
  @minimums.add(sign * demand.min_rate)
  @maximums.add(sign * demand.max_rate)
}

// A level at which the flows fit the limit, whatever any other limit does. Unless they all fit in
// full, it sets their minimums aside, and divides the rest as though each could use all of its
// part.
pub fn Tally.safe_level(self, limit: NonNegative) -> Level {
  if @maximums.value() <= limit { return Level.endless() }

  room = limit - @minimums.value()
  if Positive.of(@weights.value()) is some(weight) { return Level.giving(room, weight) }

  // The weights' sum overflowed, so each counts as the largest that there is.
  Level.giving(room / @count, F64.max_value())
}
