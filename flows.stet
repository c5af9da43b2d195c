// What a flow asks for, and the rate that a price buys it.

pub type Positive = F64 where 0.0 < it <= F64.max_value()
pub type NonNegative = F64 where 0.0 <= it <= F64.max_value()

// The ratio of a weight and a rate can overflow or round to zero, though both are finite and
// positive.
pub fn representable(ratio: F64) -> Positive {
  if ratio >= F64.max_value() { return F64.max_value() }
  if ratio >= F64.smallest_normal() { ratio } else { F64.smallest_normal() }
}

// A flow as its user declares it. The two rates can be in any unit.
pub data Flow {
  resources: List<Text>,
  weight: F64 = 1.0,
  min_rate: F64 = 0.0,
  // This has no default, because it's the flow's rate while all of its resources are free.
  max_rate: F64,
}

// A flow's weight and bounds, once they've been checked.
pub data Demand { weight: Positive, min_rate: NonNegative, max_rate: NonNegative }
  where min_rate <= max_rate

// The flow spends its weight at this price, as far as its bounds allow.
pub fn Demand.rate_at(self, price: F64) -> F64 {
  claim @min_rate <= result <= @max_rate

  if price > 0.0 { (@weight / price).clamp(@min_rate, @max_rate) } else { @max_rate }
}

// The same demand, but for no more than this rate.
pub fn Demand.up_to(self, rate: F64) -> Demand {
  proved require @min_rate <= rate <= @max_rate

  Demand { ..self, max_rate: rate }
}

// The names of a flow's resources. A sum of floats depends on its order, so they're kept sorted,
// and flows that list the same resources in different orders pay exactly the same price.
pub type Route { pub readonly names: List<Text> }
  claim every i in 1..@names.size { @names[i - 1] < @names[i] }

pub fn Route.new(resources: [Text]) -> Route {
  claim every name: Text { result.names.has(name) == resources.has(name) }

  var names = resources.sorted()
  names.dedup()
  Route { names }
}

pub data CheckedFlow { demand: Demand, route: Route }
