// What flows pay along their routes, and the market that this makes at each resource.

import ./flows { CheckedFlow, Demand, Route }
import ./limits { Limits }
import ./markets { Market, is_pinned, mean_price_of, slowest_price }
import ./resources { Resource }
import ./tuning { Tuning }

// The flow's demand, with its priced rate for a maximum.
pub fn priced_demand(resources: Map<Text, Resource>, flow: CheckedFlow) -> Demand {
  proved require every name in flow.route.names { resources.has(name) }

  flow.demand.up_to(flow.demand.rate_at(route_price(resources, flow.route)))
}

pub fn route_price(resources: Map<Text, Resource>, route: Route) -> F64 {
  proved require every name in route.names { resources.has(name) }

  claim identical(result, total_price(resources, route.names))

  var total = 0.0
  for name in route.names { total += resources[name].price }

  total
}

// The same price, along with the resources' positions. Looking each up twice would slow an update.
fn locate_and_price(
  resources: Map<Text, Resource>,
  route: Route,
  edit positions: List<Size>,
) -> F64 {
  proved require every name in route.names { resources.has(name) }

  claim identical(result, total_price(resources, route.names))
  claim positions.size == route.names.size
  claim every i in 0..positions.size { resources.position(route.names[i]) == positions[i] }

  positions.clear()
  var total = 0.0
  for name in route.names {
    at = resources.position(name) else panic("a flow's resources are all declared")
    positions.push(at)
    total += resources.value_at(at).price
  }

  total
}

// Returns each resource's market, in the order of the resources.
pub fn markets_of(
  resources: Map<Text, Resource>,
  flows: Map<Text, CheckedFlow>,
  limits: Limits,
  tuning: Tuning,
) -> List<Market> {
  proved require every _, flow in flows {
    every name in flow.route.names { resources.has(name) }
  }

  claim result.size == resources.size
  claim every _, flow in flows {
    every name in flow.route.names {
      resources.position(name) is some(at)
        and result[at].ceiling >= slowest_price(flow.demand, tuning.negligible_rate)
    }
  }

  claim every _, flow in flows {
    every name in flow.route.names {
      resources.position(name) is some(at)
        and if mean_price_paid(resources, flow, limits.allowance(flow), tuning)
            is some(mean_price) {
              result[at].suits(mean_price)
            }
    }
  }

  var markets = List.filled(resources.size, Market.new()), positions = List<Size>()
  for _, flow in flows {
    price = locate_and_price(resources, flow.route, edit positions)
    size = flow.route.names.size
    market = if limits.is_empty() {
      Market.of_flow(flow.demand, size, price, tuning.negligible_rate)
    } else {
      Market.under_limits(flow.demand, limits.allowance(flow), size, price, tuning.negligible_rate)
    }

    for at in positions { markets[at].join(market) }
  }

  markets
}

// The sum of these resources' prices, added up from the first to the last.
pub spec fn total_price(resources: Map<Text, Resource>, names: [Text]) -> F64 {
  claim result >= 0.0

  last = names.last() else return 0.0
  total_price(resources, names[..names.size - 1]) + (resources.get(last)?.price else 0.0)
}

// It's none for a flow that's paused, or that a limit pins.
pub spec fn mean_price_paid(
  resources: Map<Text, Resource>,
  flow: CheckedFlow,
  allowance: F64,
  tuning: Tuning,
) -> F64? {
  if flow.demand.max_rate <= tuning.negligible_rate { return none }
  if is_pinned(flow.demand, allowance, tuning.negligible_rate) { return none }
  allowed = flow.demand.up_to(min(flow.demand.max_rate, allowance))
  mean_price_of(allowed, flow.route.names.size, total_price(resources, flow.route.names))
}
