// How one resource moves its price in answer to its load.

import ./flows { Demand, NonNegative, Positive }
import ./pace { Pace, Patience }

// No update moves a price by more than this fraction of its scale, so one wild measurement can't do
// much harm.
const max_step = 0.5

pub type Gain = F64 where 0.0 < it <= 1.0

// The settings, once they've been checked.
pub data Tuning { max_age: Duration, gain: Gain, patience: Patience, negligible_rate: Positive }

// A report whose numbers have been checked.
pub data Reading { load: NonNegative, capacity: NonNegative, measured_at: MonotonicTime }

// A time far ahead of now is no more to be trusted than one far behind. If it were, that report
// would never go stale, and no true one could follow it.
pub fn Reading.is_fresh(self, now: MonotonicTime, max_age: Duration) -> Bool {
  claim result == (-max_age <= now - @measured_at <= max_age)

  (now - @measured_at).abs() <= max_age
}

// The excess demand, from -1 for an idle resource to 1 for one that has a load and no capacity.
fn Reading.excess(self) -> F64 {
  claim result.is_finite()

  if @load == @capacity { 0.0 } else { (@load - @capacity) / max(@load, @capacity) }
}

// What a resource needs to know about its flows in order to choose a price.
pub type Market {
  // The least that any flow pays for each resource on its route, on average. This gives a free
  // resource the size of its first step, whatever units the weights and rates are in.
  least_share: Positive? = none,
  // At this price all of the flows are as slow as they go. A price that rose past it would relieve
  // nothing, and would have to come all the way back before any flow could speed up.
  ceiling: NonNegative = 0.0,
}

pub fn Market.new() -> Market { Market {} }

// The market of a resource that just one flow uses. That flow's route has this length and price.
pub fn Market.of_flow(
  demand: Demand,
  route_size: Size,
  route_price: F64,
  negligible_rate: Positive,
) -> Market {
  // A flow that's paused neither loads its resources nor responds to their prices.
  if demand.max_rate <= negligible_rate { return Market {} }

  // Prices below this one all buy the maximum rate, so there's no use in creeping through them.
  price_of_max_rate = demand.weight / demand.max_rate
  price_of_min_rate = demand.weight / max(demand.min_rate, negligible_rate)
  share = max(route_price, price_of_max_rate) / F64(route_size)
  Market { least_share: representable(share), ceiling: representable(price_of_min_rate) }
}

// A weight over a rate can overflow or round to zero, though both are finite and positive.
fn representable(price: F64) -> Positive {
  if price >= F64.max_value() { return F64.max_value() }
  if price >= F64.smallest_normal() { price } else { F64.smallest_normal() }
}

pub fn Market.join(edit self, other: Market) {
  if other.least_share is some(share) { @least_share = min(share, @least_share else share) }
  @ceiling = max(@ceiling, other.ceiling)
}

pub type Resource {
  pub readonly price: NonNegative,
  // The report that the next update will use.
  pub readonly pending: Reading? = none,
  // The last report that an update used.
  pub readonly applied: Reading? = none,
  pace: Pace = Pace.new(),
}

pub fn Resource.new(price: NonNegative) -> Resource { Resource { price } }

pub fn Resource.latest(self) -> Reading? { @pending else @applied }

// Keeps the reading for the next update, unless it's a repeat or a newer one got here first.
pub fn Resource.receive(edit self, reading: Reading) -> Bool {
  if @latest() is some(latest) and reading.measured_at <= latest.measured_at { return false }
  @pending = reading
  true
}

// Moves the price by the report that's waiting, if there is one and it's fresh.
pub fn Resource.update(edit self, market: Market, tuning: Tuning, now: MonotonicTime) {
  claim follows_report(old self, self, now, tuning.max_age)

  reading = @pending.take() else return
  if not reading.is_fresh(now, tuning.max_age) { return }

  excess = reading.excess()
  at_last_capacity = Reading { ..reading, capacity: @applied?.capacity else reading.capacity }
  @pace.observe(excess, at_last_capacity.excess(), tuning.patience)
  @applied = reading

  step = min(tuning.gain * @pace.factor * excess.abs(), max_step)
  change = step * max(@price, market.least_share else 0.0)
  if reading.load > reading.capacity {
    @price = max(@price, min(@price + change, market.ceiling))
  } else if reading.load < reading.capacity {
    @price = max(@price - change, 0.0)
  }
}

// What an update may do to a price. It only falls on a new, fresh report of spare capacity, and
// only rises on a new, fresh report of an overload.
pub spec fn follows_report(
  before: Resource,
  after: Resource,
  now: MonotonicTime,
  max_age: Duration,
) -> Bool {
  if before.pending is some(reading) and -max_age <= now - reading.measured_at <= max_age {
    after.pending is none
      and (reading.load < reading.capacity or after.price >= before.price)
      and (reading.load > reading.capacity or after.price <= before.price)
  } else {
    after.pending is none and after.price == before.price
  }
}
