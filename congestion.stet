// Puts a price on each shared resource, so that the flows that use them settle toward fair rates.

pub module

must only panic explicitly

import ./flows { Demand, NonNegative, Positive, Route }

pub type Flow = flows.Flow

// Why a call was refused. A refused call changes nothing.
pub type Problem =
  | unknown_resource(Text)
  | unknown_flow(Text)
  | duplicate_resource(Text)
  | bad_price
  | bad_weight
  | bad_bounds

Problem is Shown {
  fn text(self) -> Text {
    match self {
      :unknown_resource(name) => "there's no resource named {name}"
      :unknown_flow(name) => "there's no flow named {name}"
      :duplicate_resource(name) => "there's already a resource named {name}"
      :bad_price => "a price must be finite and not negative"
      :bad_weight => "a weight must be finite and above zero"
      :bad_bounds => "a flow's bounds must be finite, with 0 <= min_rate <= max_rate"
    }
  }
}

type Resource { price: NonNegative }
type CheckedFlow { demand: Demand, route: Route }

pub type Controller { resources: Map<Text, Resource>, flows: Map<Text, CheckedFlow> }
  claim every _, flow in @flows {
    every name in flow.route.names { @resources.has(name) }
  }

pub fn Controller.new() -> Controller { Controller { resources: Map(), flows: Map() } }

// Declares a resource. It starts out free, unless it's given a price from an earlier run.
pub fn Controller.add_resource(edit self, name: Str, price: F64 = 0.0) fails Problem {
  claim if fails { identical(self, old self) }

  if @resources.has(name) { fail :duplicate_resource(name) }
  @resources[name] = Resource { price: NonNegative.of(price) else fail :bad_price }
}

// Declares a flow, or replaces the one that has this name.
pub fn Controller.set_flow(edit self, name: Str, flow: Flow) fails Problem {
  claim if fails { identical(self, old self) }

  weight = Positive.of(flow.weight) else fail :bad_weight
  min_rate = NonNegative.of(flow.min_rate) else fail :bad_bounds
  max_rate = NonNegative.of(flow.max_rate) else fail :bad_bounds
  if min_rate > max_rate { fail :bad_bounds }
  for resource in flow.resources {
    if not @resources.has(resource) { fail :unknown_resource(resource) }
  }

  demand = Demand { weight, min_rate, max_rate }
  @flows[name] = CheckedFlow { demand, route: Route.new(flow.resources) }
}

pub fn Controller.price(self, resource: Str) -> F64 fails Problem {
  claim fails == not @resources.has(resource)
  claim if succeeds { result >= 0.0 and result.is_finite() }

  found = @resources.get(resource) else fail :unknown_resource(resource)
  found.price
}

// Returns the flow's weight divided by the sum of its resources' prices, kept within its bounds.
pub fn Controller.rate(self, flow: Str) -> F64 fails Problem {
  claim fails == not @flows.has(flow)
  claim if succeeds {
    @flows[flow].demand.min_rate <= result <= @flows[flow].demand.max_rate
  }

  found = @flows.get(flow) else fail :unknown_flow(flow)
  found.demand.rate_at(route_price(@resources, found.route))
}

// Names the flow's most expensive resource, or returns none if they're all free. Of two that cost
// the same, it names the one that sorts first.
pub fn Controller.bottleneck(self, flow: Str) -> Text? fails Problem {
  claim fails == not @flows.has(flow)
  claim if succeeds {
    names = @flows[flow].route.names
    if result is some(dearest) {
      names.has(dearest)
        and @resources[dearest].price > 0.0
        and every name in names { @resources[name].price <= @resources[dearest].price }
    } else {
      every name in names { @resources[name].price == 0.0 }
    }
  }

  found = @flows.get(flow) else fail :unknown_flow(flow)
  dearest = try found.route.names.max_by(name => @resources[name].price)
  if @resources[dearest].price > 0.0 { dearest } else { none }
}

fn route_price(resources: Map<Text, Resource>, route: Route) -> F64 {
  proved require every name in route.names { resources.has(name) }

  var total = 0.0
  for name in route.names { total += resources[name].price }
  total
}
