// How one limit is shared. A level rises from zero, and each flow gets its weight times the level,
// within its bounds, until the rates add up to the limit.

import ./flows { Demand, NonNegative, Positive, representable }

// Levels that differ by less than this fraction are the same but for rounding.
const rounding = 1e-9

type Scale = F64 where it >= 0.0

// A rate for each unit of weight, which is `scale * value * scale`. A rate over a weight can
// overflow or round to zero, so one float won't do. The scale is 1 unless that happens.
pub type Level { scale: Scale, value: Positive }

pub fn Level.zero() -> Level { Level { scale: 0.0, value: 1.0 } }

// The level of a limit that holds nothing back.
pub fn Level.endless() -> Level { Level { scale: F64.infinity(), value: 1.0 } }

// The level at which this weight gets this rate.
pub fn Level.giving(rate: F64, weight: Positive) -> Level {
  // A smaller rate has so few digits that shares of it could round up to more than the whole.
  if not rate >= F64.smallest_normal() { return Level.zero() }

  plain = rate / weight
  if F64.smallest_normal() <= plain <= F64.max_value() { return Level { scale: 1.0, value: plain } }

  scale = if plain > 1.0 { 1e180 } else { 1e-180 }
  Level { scale, value: representable((rate / scale) / (weight * scale)) }
}

pub fn Level.is_below(self, other: Level) -> Bool {
  @scale < other.scale or (@scale == other.scale and @value < other.value)
}

pub fn Level.ties(self, other: Level) -> Bool {
  @scale == other.scale and (@value - other.value).abs() <= rounding * @value
}

pub fn Level.at_most(self, other: Level) -> Level {
  if other.is_below(self) { other } else { self }
}

pub fn Level.at_least(self, other: Level) -> Level {
  if @is_below(other) { other } else { self }
}

pub fn Level.times(self, weight: Positive) -> F64 { weight * @scale * @value * @scale }

// What the flow gets at this level.
pub fn Level.rate_for(self, demand: Demand) -> NonNegative {
  claim demand.min_rate <= result <= demand.max_rate
  claim if @is_endless() { result == demand.max_rate }

  @times(demand.weight).clamp(demand.min_rate, demand.max_rate)
}

fn Level.total_for(self, demands: [Demand]) -> F64 { demands.sum(demand => @rate_for(demand)) }

// A flow's rate rises between these two levels.
fn start_of(demand: Demand) -> Level { Level.giving(demand.min_rate, demand.weight) }
fn end_of(demand: Demand) -> Level { Level.giving(demand.max_rate, demand.weight) }

// Returns the first level, from the floor up, at which the rates add up to the limit. It's endless
// if the flows can all have their maximums.
pub fn full_level(demands: [Demand], limit: NonNegative, floor: Level = Level.zero()) -> Level {
  if Level.endless().total_for(demands) <= limit { return Level.endless() }
  if floor.total_for(demands) >= limit { return floor }

  // Each total is added up afresh. A running one would lose the light flows beside a heavy one.
  bends = bends_above(floor, demands)
  count = bends.partition_point(level => level.total_for(demands) < limit)
  low = bends[..count].last() else floor
  high = bends.get(count) else low
  rounded_up(projected_level(demands, limit, low).at_least(low).at_most(high), demands)
}

// The levels at which a flow starts or stops rising, in order.
fn bends_above(floor: Level, demands: [Demand]) -> List<Level> {
  var bends = List<Level>()
  for demand in demands {
    for bend in [start_of(demand), end_of(demand)] {
      if floor.is_below(bend) { bends.push(bend) }
    }
  }

  bends.sort_with(Level.is_below)
  bends
}

// Where the rates would add up to the limit, if no flow started or stopped rising above this level.
fn projected_level(demands: [Demand], limit: NonNegative, from: Level) -> Level {
  var room: F64 = limit, weights = List<Positive>()
  for demand in demands {
    if from.is_below(start_of(demand)) {
      room -= demand.min_rate
    } else if from.is_below(end_of(demand)) {
      weights.push(demand.weight)
    } else {
      room -= demand.max_rate
    }
  }

  // The plain sum of the weights could overflow.
  heaviest = weights.max() else return from
  Level.giving(room / weights.sum(weight => weight / heaviest), heaviest)
}

// Lifts the level by a hair, where only rounding would keep a flow from its maximum.
fn rounded_up(level: Level, demands: [Demand]) -> Level {
  var lifted = level
  for demand in demands {
    end = end_of(demand)
    if end.ties(level) and level.rate_for(demand) < demand.max_rate {
      value = representable(end.value * (1.0 + 4.0 * F64.epsilon()))
      lifted = lifted.at_least(Level { ..end, value })
    }
  }

  lifted
}

pub spec fn Level.is_endless(self) -> Bool { @scale == F64.infinity() }

pub proof fn more_weight_is_never_allowed_less(level: Level, light: Positive, heavy: Positive) {
  require light <= heavy

  claim level.times(light) <= level.times(heavy)

  prove light * level.scale <= heavy * level.scale
  prove light * level.scale * level.value <= heavy * level.scale * level.value
}
