// The resources' hard limits, and the level to which each one holds its flows. A flow's rate comes
// from those levels and isn't stored, so like flows get the same rate whenever they were declared.
//
// An update shares the limits out in full. Between updates, a limit that changes or gains a flow
// goes to a safe level instead, which is quick to find but may leave its flows short.

import ./flows { CheckedFlow, Demand, NonNegative, Route }
import ./levels { Level, full_level }
import ./shares { Pool, dependents_of, stopping_levels }
import ./tally { Tally }

// A flow or a limit that's this close to its most has no room left but rounding.
pub const nearly = 0.999999

type Limit {
  most: NonNegative,
  // This counts each flow up to its priced rate, which only an update changes.
  tally: Tally,
  level: Level = Level.endless(),
  // The level at the last update, except that it isn't endless if the flows only just fitted.
  brim: Level = Level.endless(),
  // The resources that gave away, at the last update, what this limit kept their flows from using.
  dependents: List<Text> = [],
}

pub type Limits {
  by_resource: Map<Text, Limit> = Map(),
  // Whether a limit or one of its flows has changed since they were last shared out.
  pub readonly has_changed: Bool = false,
}
  claim every method except [set, clear] {
    every resource: Text { identical(@get(resource), (old self).get(resource)) }
  }

pub fn Limits.new() -> Limits { Limits {} }

pub fn Limits.is_empty(self) -> Bool { @by_resource.is_empty() }

pub fn Limits.get(self, resource: Str) -> F64? { @by_resource.get(resource)?.most }

// The demands are those of the resource's flows. Here and below, each ends at its priced rate.
pub fn Limits.set(edit self, resource: Str, most: NonNegative, demands: [Demand]) {
  claim @get(resource) == most
  claim every other: Text {
    other == resource or identical(@get(other), (old self).get(other))
  }

  edit limit = @by_resource.get_or_insert(resource, Limit { most, tally: Tally.new(demands) })
  limit.most = most
  @make_safe(resource)
}

pub fn Limits.clear(edit self, resource: Str) {
  claim @get(resource) is none
  claim every other: Text {
    other == resource or identical(@get(other), (old self).get(other))
  }

  cleared = @by_resource.swap_remove(resource) else return
  @has_changed = true
  @take_back(cleared.dependents)
}

pub fn Limits.add_flow(edit self, route: Route, demand: Demand) {
  for resource in route.names {
    edit limit = @by_resource.get(resource) else continue
    limit.tally.add(demand)
    @make_safe(resource)
  }
}

// The levels stay where they are, since they're still safe.
pub fn Limits.remove_flow(edit self, route: Route, demand: Demand) {
  for resource in route.names {
    edit limit = @by_resource.get(resource) else continue
    limit.tally.remove(demand)
    @has_changed = true
  }
}

// The level may go up, so that a new flow can start in room that has been made since the update.
fn Limits.make_safe(edit self, resource: Str) {
  proved require @by_resource.has(resource)

  @has_changed = true
  edit limit = @by_resource[resource]
  before = replace(edit limit.level, limit.tally.safe_level(limit.most))
  if before.is_below(limit.level) { @take_back(replace(edit limit.dependents, [])) }
}

// Lowers these limits to their safe levels, because some of their flows are about to speed up.
fn Limits.take_back(edit self, resources: [Text]) {
  for resource in resources {
    if edit @by_resource.get(resource) is some(limit) {
      limit.level = limit.level.at_most(limit.tally.safe_level(limit.most))
    }
  }
}

fn Limits.level_of(self, resource: Str) -> Level {
  @by_resource.get(resource)?.level else Level.endless()
}

// The lowest level on the route, which is where its flows stop.
pub fn Limits.level_on(self, route: Route) -> Level {
  claim identical(result, Level.endless())
    or any name in route.names { identical(result, @level_of(name)) }
  claim every name in route.names { not @level_of(name).is_below(result) }

  var lowest = Level.endless()
  if @is_empty() { return lowest }
  for name in route.names { lowest = lowest.at_most(@level_of(name)) }

  lowest
}

// The most that the limits allow the flow, before its bounds are counted.
pub fn Limits.allowance(self, flow: CheckedFlow) -> F64 {
  claim @covers(flow.route.names) or identical(result, F64.infinity())

  @level_on(flow.route).times(flow.demand.weight)
}

// The rate past which the flow would need more of a limit that was full at the last update.
pub fn Limits.brim_for(self, flow: CheckedFlow) -> F64 {
  var lowest = Level.endless()
  for name in flow.route.names {
    if @by_resource.get(name) is some(limit) { lowest = lowest.at_most(limit.brim) }
  }

  lowest.times(flow.demand.weight)
}

// The first resource on the route whose limit is at that level.
pub fn Limits.tightest_on(self, route: Route) -> Text? {
  claim @level_on(route).is_endless()
    or (result is some(name) and route.names.has(name) and @get(name) is not none)

  lowest = @level_on(route)
  route.names.first_where(name => @level_of(name).ties(lowest))
}

// Gives each flow its full share. The demands are in the order of the flows.
pub fn Limits.share(edit self, flows: Map<Text, CheckedFlow>, demands: [Demand]) {
  proved require demands.size == flows.size

  @has_changed = false
  pools = @pools(flows)
  levels = stopping_levels(pools, demands)
  for at, dependents in dependents_of(pools, levels, demands) {
    most = @by_resource.value_at(at).most
    members = pools[at].members.map(member => demands[member])
    level = levels[at]
    @by_resource.value_at(at) = Limit {
      most,
      tally: Tally.new(members),
      level,
      brim: if level.is_below(Level.endless()) {
        level
      } else {
        full_level(members, nearly * most)
      },
      dependents: dependents.map(other => @by_resource.key_at(other)),
    }
  }
}

fn Limits.pools(self, flows: Map<Text, CheckedFlow>) -> List<Pool> {
  claim result.size == @by_resource.size
  claim every pool in result {
    every member in pool.members { member < flows.size }
  }

  var pools = @by_resource.map((_, limit) => Pool { limit: limit.most })
  for member in 0..flows.size {
    for name in flows.value_at(member).route.names {
      if @by_resource.position(name) is some(at) { pools[at].members.push(member) }
    }
  }

  pools
}

pub spec fn Limits.covers(self, resources: [Text]) -> Bool {
  any resource in resources { @get(resource) is not none }
}
