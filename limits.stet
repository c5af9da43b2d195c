// The resources' hard limits, and the level to which each one holds its flows. A flow's rate comes
// from those levels and isn't stored, so like flows get the same rate whenever they were declared.

import ./flows { CheckedFlow, Demand, NonNegative, Route }
import ./levels { Level }
import ./shares { Pool, stopping_levels }

type Limit { most: NonNegative, level: Level = Level.endless() }

pub type Limits { by_resource: Map<Text, Limit> = Map() }

pub fn Limits.new() -> Limits { Limits {} }

pub fn Limits.is_empty(self) -> Bool { @by_resource.is_empty() }

pub fn Limits.get(self, resource: Str) -> F64? { @by_resource.get(resource)?.most }

pub fn Limits.set(edit self, resource: Str, most: NonNegative) {
  @by_resource[resource] = Limit { most }
}

pub fn Limits.clear(edit self, resource: Str) { @by_resource.swap_remove(resource) }

fn Limits.level_of(self, resource: Str) -> Level {
  @by_resource.get(resource)?.level else Level.endless()
}

// The lowest level on the route, which is where its flows stop.
pub fn Limits.level_on(self, route: Route) -> Level {
  var lowest = Level.endless()
  if @is_empty() { return lowest }
  for name in route.names { lowest = lowest.at_most(@level_of(name)) }

  lowest
}

// The first resource on the route whose limit is at that level.
pub fn Limits.tightest_on(self, route: Route) -> Text? {
  lowest = @level_on(route)
  route.names.first_where(name => @level_of(name).ties(lowest))
}

// Gives each flow its full share. The demands are in the flows' order, and end at their priced
// rates.
pub fn Limits.share(edit self, flows: Map<Text, CheckedFlow>, demands: [Demand]) {
  proved require demands.size == flows.size

  for at, level in stopping_levels(@pools(flows), demands) {
    @by_resource.value_at(at).level = level
  }
}

fn Limits.pools(self, flows: Map<Text, CheckedFlow>) -> List<Pool> {
  claim result.size == @by_resource.size
  claim every pool in result {
    every member in pool.members { member < flows.size }
  }

  var pools = @by_resource.map((_, limit) => Pool { limit: limit.most })
  for member in 0..flows.size {
    for name in flows.value_at(member).route.names {
      if @by_resource.position(name) is some(at) { pools[at].members.push(member) }
    }
  }

  pools
}
