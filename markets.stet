// What a resource needs to know about its flows in order to choose a price.

import ./flows { Demand, NonNegative, Positive, representable }
import ./steps { half_again, max_step }

pub type Market {
  // The least that any flow pays for each resource on its route, on average. This gives a free
  // resource the size of its first step, whatever units the weights and rates are in. A flow
  // that a limit holds counts as paying what its real rate would cost.
  pub readonly least_mean_price: Positive? = none,
  // How far the price can rise without slowing any flow, even if their other prices rise as well.
  leeway: NonNegative = F64.max_value(),
  // Whether a limit holds any of the flows below its priced rate, without pinning it.
  has_held_flow: Bool = false,
  // A pinned flow says nothing about what price the others need, so it only counts toward the least
  // mean price while this is true.
  are_all_pinned: Bool = true,
  // At this price all of the flows are as slow as they go. A price that rose past it would relieve
  // nothing, and would have to come all the way back before any flow could speed up.
  pub readonly ceiling: NonNegative = 0.0,
  // The sum of the flows' rates. Its moves tell a swing that prices caused from one that they
  // didn't.
  pub readonly total_rate: NonNegative = 0.0,
}
  claim @ceiling == 0.0 or @least_mean_price is not none
  claim if @least_mean_price is some(mean_price) { mean_price >= F64.smallest_normal() }
  claim @are_all_pinned or @least_mean_price is not none

pub fn Market.new() -> Market { Market {} }

// The market of a resource that just one flow uses. That flow's route has this length and price.
pub fn Market.of_flow(
  demand: Demand,
  route_size: Size,
  route_price: F64,
  negligible_rate: Positive,
) -> Market {
  claim result.ceiling >= slowest_price(demand, negligible_rate)
  claim demand.max_rate <= negligible_rate
    or result.suits(mean_price_of(demand, route_size, route_price))

  // A flow that's paused neither loads its resources nor responds to their prices.
  if demand.max_rate <= negligible_rate { return Market {} }

  price_of_min_rate = demand.weight / max(demand.min_rate, negligible_rate)
  Market {
    least_mean_price: mean_price_of(demand, route_size, route_price),
    are_all_pinned: false,
    ceiling: representable(price_of_min_rate),
    total_rate: demand.rate_at(route_price),
  }
}

// The same, once there are limits. They allow the flow this rate, if its bounds do.
pub fn Market.under_limits(
  demand: Demand,
  allowance: F64,
  route_size: Size,
  route_price: F64,
  negligible_rate: Positive,
) -> Market {
  claim result.ceiling >= slowest_price(demand, negligible_rate)
  claim demand.max_rate <= negligible_rate
    or is_pinned(demand, allowance, negligible_rate)
    or result.suits(
      mean_price_of(demand.up_to(min(demand.max_rate, allowance)), route_size, route_price)
    )

  if is_pinned(demand, allowance, negligible_rate) {
    unlimited = Market.of_flow(demand, route_size, route_price, negligible_rate)
    return Market { ..unlimited, are_all_pinned: true, total_rate: demand.min_rate }
  }

  allowed = demand.up_to(min(demand.max_rate, allowance))
  market = Market.of_flow(allowed, route_size, route_price, negligible_rate)
  mean_price = market.least_mean_price else return market
  Market {
    ..market,
    leeway: NonNegative.of(mean_price - route_price / F64(route_size)) else 0.0,
    has_held_flow: allowance < demand.rate_at(route_price),
  }
}

// Whether a limit keeps the flow as slow as it goes, whatever the prices are.
pub fn is_pinned(demand: Demand, allowance: F64, negligible_rate: Positive) -> Bool {
  not allowance > max(demand.min_rate, negligible_rate)
}

// What the flow pays for each resource on its route, on average.
pub fn mean_price_of(demand: Demand, route_size: Size, route_price: F64) -> Positive {
  // Prices below this one all buy the maximum rate, so there's no use in creeping through them.
  price_of_max_rate = demand.weight / demand.max_rate
  representable(max(route_price, price_of_max_rate) / F64(route_size))
}

pub fn Market.join(edit self, other: Market) {
  claim @ceiling >= old @ceiling and @ceiling >= other.ceiling
  claim every mean_price: F64 {
    if (old self).suits(mean_price) or other.suits(mean_price) { @suits(mean_price) }
  }

  if @are_all_pinned and not other.are_all_pinned {
    @least_mean_price = other.least_mean_price
    @are_all_pinned = false
  } else if @are_all_pinned == other.are_all_pinned and other.least_mean_price is some(mean_price) {
    @least_mean_price = min(mean_price, @least_mean_price else mean_price)
  }

  if other.leeway < @leeway { @leeway = other.leeway }
  if other.has_held_flow { @has_held_flow = true }
  @ceiling = max(@ceiling, other.ceiling)

  // A flow with no real maximum may have the largest rate that there is, and two of those overflow.
  @total_rate = min(@total_rate + other.total_rate, F64.max_value())
}

// A limit caps an overload, which would leave the price creeping up to where it starts to slow the
// flows. So it goes straight there.
pub fn Market.caught_up(self, price: NonNegative) -> NonNegative {
  claim price <= result <= half_again(max(price, @least_mean_price else 0.0))

  if not @has_held_flow { return price }
  scale = max(price, @least_mean_price else 0.0)
  max(price, min(min(price + @leeway, scale + max_step * scale), @ceiling))
}

// Whether the market's steps are small enough for a flow that pays this much for each resource.
pub spec fn Market.suits(self, mean_price: F64) -> Bool {
  not @are_all_pinned and @least_mean_price is some(least) and least <= mean_price
}

// Up to this price, a higher one could still slow the flow. It's zero for a paused flow.
pub spec fn slowest_price(demand: Demand, negligible_rate: F64) -> F64 {
  if demand.max_rate <= negligible_rate { return 0.0 }
  min(demand.weight / max(demand.min_rate, negligible_rate), F64.max_value())
}
