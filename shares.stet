// How several limits are shared at once. One level rises for all of the flows. When a limit is used
// up its flows stop there, and the others go on.

import ./flows { Demand, NonNegative }
import ./levels { Level, full_level }

// A limit, and the positions of the flows that share it.
pub data Pool { limit: NonNegative, members: List<Size> = [] }

// The pool at this position has room at least up to this level.
data Forecast { level: Level, at: Size }

// Returns the level at which each pool stops its flows, given the most that each flow would take.
pub fn stopping_levels(pools: [Pool], take demands: List<Demand>) -> List<Level> {
  proved require every pool in pools {
    every member in pool.members { member < demands.size }
  }

  claim result.size == pools.size

  var levels = List.filled(pools.size, Level.endless())
  var queue = Heap<Forecast>()
  for at in 0..pools.size {
    invariant every forecast in queue.items() { forecast.at < pools.size }

    queue.push(Forecast { level: Level.zero(), at }, is_sooner)
  }

  // The flows of a full pool aren't stopped until the level moves on. Otherwise, of two pools that
  // tie, the second would seem to hold nothing back.
  var reached = Level.zero(), just_filled = List<Forecast>()
  while queue.pop(is_sooner) is some(next) {
    invariant every forecast in queue.items() { forecast.at < pools.size }
    invariant every forecast in just_filled { forecast.at < pools.size }

    if not next.level.ties(reached) {
      for full in just_filled { stop(edit demands, pools[full.at], full.level) }
      just_filled.clear()
      reached = next.level
    }

    // A forecast is too soon if some of the pool's flows have stopped since it was made.
    pool = pools[next.at]
    level = full_level(pool.members.map(member => demands[member]), pool.limit, next.level)
    if not next.level.is_below(level) {
      levels[next.at] = level
      just_filled.push(next)
    } else if level.is_below(Level.endless()) {
      queue.push(Forecast { level, at: next.at }, is_sooner)
    }
  }

  levels
}

fn is_sooner(a: Forecast, b: Forecast) -> Bool { a.level.is_below(b.level) }

fn stop(edit demands: List<Demand>, pool: Pool, level: Level) {
  proved require every member in pool.members { member < demands.size }

  for member in pool.members {
    demand = demands[member]
    demands[member] = demand.up_to(level.rate_for(demand))
  }
}

// For each pool, lists the others that count on it to hold back one of their flows.
pub fn dependents_of(pools: [Pool], levels: [Level], demands: [Demand]) -> List<List<Size>> {
  proved require every pool in pools {
    every member in pool.members { member < demands.size }
  }

  proved require levels.size == pools.size

  claim result.size == pools.size
  claim every dependents in result {
    every at in dependents { at < pools.size }
  }

  var holders = List<Size?>.filled(demands.size, none)
  for at, pool in pools {
    invariant every holder in holders {
      if holder is some(other) { other < pools.size }
    }

    for member in pool.members {
      invariant every holder in holders {
        if holder is some(other) { other < pools.size }
      }

      if levels[at].rate_for(demands[member]) == demands[member].max_rate { continue }
      if holders[member] is some(other) and levels[other].is_below(levels[at]) { continue }
      holders[member] = at
    }
  }

  var dependents = List.filled(pools.size, List<Size>())
  for at, pool in pools {
    for member in pool.members {
      holder = holders[member] else continue
      is_listed = dependents[holder].last() == at
      if levels[holder].is_below(levels[at]) and not is_listed { dependents[holder].push(at) }
    }
  }

  dependents
}
