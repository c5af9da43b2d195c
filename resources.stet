// How one resource moves its price in answer to its load.

import ./damping { Damping, Step, max_step }
import ./flows { Demand, NonNegative, Positive, representable }
import ./pace { Excess, Patience, is_balanced }

// A resource holds a few reports, since only an update knows which clock was right. There's a
// limit, so that they don't pile up if the updates stop.
pub const max_pending = 8

// An outage of this many reports is a long one, and they aren't counted any further.
const long_outage = 16

pub type OutageLength = Int where 1 <= it <= long_outage
pub type Gain = F64 where 0.0 < it <= 1.0

// The settings, once they've been checked.
pub data Tuning { max_age: Duration, gain: Gain, patience: Patience, negligible_rate: Positive }
  where max_age >= 0s

// A report whose numbers have been checked.
pub data Reading { load: NonNegative, capacity: NonNegative, measured_at: MonotonicTime }

// A time far ahead of now is no more to be trusted than one far behind. If it were, that report
// would never go stale, and no true one could follow it.
pub fn Reading.is_fresh(self, now: MonotonicTime, max_age: Duration) -> Bool {
  claim result == (-max_age <= now - @measured_at <= max_age)

  (now - @measured_at).abs() <= max_age
}

// Whether this can stand in for the other reading. One that's more than max_age later doesn't,
// since it may be from a wrong clock, and only an update knows the time.
fn Reading.supersedes(self, other: Reading, max_age: Duration) -> Bool {
  0s <= @measured_at - other.measured_at <= max_age
}

// The excess demand, from -1 for an idle resource to 1 for one that has a load and no capacity.
pub fn Reading.excess(self) -> Excess {
  claim if is_clearly_over(@load, @capacity) { result >= 0.0005 }
  claim if is_clearly_over(@capacity, @load) { result <= -0.0005 }

  if @load == @capacity { 0.0 } else { (@load - @capacity) / max(@load, @capacity) }
}

// What a resource needs to know about its flows in order to choose a price.
pub type Market {
  // The least that any flow pays for each resource on its route, on average. This gives a free
  // resource the size of its first step, whatever units the weights and rates are in. A flow
  // that a limit holds counts as paying what its real rate would cost.
  least_share: Positive? = none,
  // How far the price can rise without slowing any flow, even if their other prices rise as well.
  leeway: NonNegative = F64.max_value(),
  // Whether a limit holds any of the flows below its priced rate, without pinning it.
  has_held_flow: Bool = false,
  // A pinned flow says nothing about what price the others need, so it only counts toward the least
  // share while this is true.
  are_all_pinned: Bool = true,
  // At this price all of the flows are as slow as they go. A price that rose past it would relieve
  // nothing, and would have to come all the way back before any flow could speed up.
  pub readonly ceiling: NonNegative = 0.0,
  // The sum of the flows' rates. Its moves tell a swing that prices caused from one that they
  // didn't.
  pub readonly total_rate: NonNegative = 0.0,
  // Whether the spare capacity is being kept for flows that an outage elsewhere has stopped.
  pub readonly is_reserved: Bool = false,
}
  claim @ceiling == 0.0 or @least_share is not none
  claim if @least_share is some(share) { share >= F64.smallest_normal() }
  claim @are_all_pinned or @least_share is not none

pub fn Market.new() -> Market { Market {} }

// The market of a resource that just one flow uses. That flow's route has this length and price.
pub fn Market.of_flow(
  demand: Demand,
  route_size: Size,
  route_price: F64,
  negligible_rate: Positive,
) -> Market {
  claim result.ceiling >= slowest_price(demand, negligible_rate)
  claim demand.max_rate <= negligible_rate
    or result.suits(share_of(demand, route_size, route_price))

  // A flow that's paused neither loads its resources nor responds to their prices.
  if demand.max_rate <= negligible_rate { return Market {} }

  price_of_min_rate = demand.weight / max(demand.min_rate, negligible_rate)
  Market {
    least_share: share_of(demand, route_size, route_price),
    are_all_pinned: false,
    ceiling: representable(price_of_min_rate),
    total_rate: demand.rate_at(route_price),
  }
}

// The same, once there are limits. They allow the flow this rate, if its bounds do.
pub fn Market.under_limits(
  demand: Demand,
  allowance: F64,
  route_size: Size,
  route_price: F64,
  negligible_rate: Positive,
) -> Market {
  claim result.ceiling >= slowest_price(demand, negligible_rate)
  claim demand.max_rate <= negligible_rate
    or is_pinned(demand, allowance, negligible_rate)
    or result.suits(
      share_of(demand.up_to(min(demand.max_rate, allowance)), route_size, route_price)
    )

  if is_pinned(demand, allowance, negligible_rate) {
    unlimited = Market.of_flow(demand, route_size, route_price, negligible_rate)
    return Market { ..unlimited, are_all_pinned: true, total_rate: demand.min_rate }
  }

  allowed = demand.up_to(min(demand.max_rate, allowance))
  market = Market.of_flow(allowed, route_size, route_price, negligible_rate)
  share = market.least_share else return market
  Market {
    ..market,
    leeway: NonNegative.of(share - route_price / F64(route_size)) else 0.0,
    has_held_flow: allowance < demand.rate_at(route_price),
  }
}

// Whether a limit keeps the flow as slow as it goes, whatever the prices are.
pub fn is_pinned(demand: Demand, allowance: F64, negligible_rate: Positive) -> Bool {
  not allowance > max(demand.min_rate, negligible_rate)
}

// What the flow pays for each resource on its route, on average.
pub fn share_of(demand: Demand, route_size: Size, route_price: F64) -> Positive {
  // Prices below this one all buy the maximum rate, so there's no use in creeping through them.
  price_of_max_rate = demand.weight / demand.max_rate
  representable(max(route_price, price_of_max_rate) / F64(route_size))
}

pub fn Market.join(edit self, other: Market) {
  claim @ceiling >= old @ceiling and @ceiling >= other.ceiling
  claim every share: F64 {
    if (old self).suits(share) or other.suits(share) { @suits(share) }
  }

  if @are_all_pinned and not other.are_all_pinned {
    @least_share = other.least_share
    @are_all_pinned = false
  } else if @are_all_pinned == other.are_all_pinned and other.least_share is some(share) {
    @least_share = min(share, @least_share else share)
  }

  if other.leeway < @leeway { @leeway = other.leeway }
  if other.has_held_flow { @has_held_flow = true }
  @ceiling = max(@ceiling, other.ceiling)

  // A flow with no real maximum may have the largest rate that there is, and two of those overflow.
  @total_rate = min(@total_rate + other.total_rate, F64.max_value())
}

pub fn Market.reserved_if(self, is_reserved: Bool) -> Market { Market { ..self, is_reserved } }

// A limit caps an overload, which would leave the price creeping up to where it starts to slow the
// flows. So it goes straight there.
fn Market.caught_up(self, price: NonNegative) -> NonNegative {
  claim price <= result <= half_again(max(price, @least_share else 0.0))

  if not @has_held_flow { return price }
  scale = max(price, @least_share else 0.0)
  max(price, min(min(price + @leeway, scale + max_step * scale), @ceiling))
}

// How things stood just before an outage, and how long that has lasted.
pub data Checkpoint {
  price: NonNegative,
  capacity: Positive,
  // It's boxed, since a larger Resource would slow every update.
  damping: Box<Damping>,
  length: OutageLength = 1,
}

// The old price, scaled up if this capacity is smaller. It's never scaled down, since the old
// capacity may have been fading faster than that price could follow.
fn Checkpoint.price_at(self, capacity: Positive) -> F64 {
  claim result >= @price
  claim if capacity >= @capacity { result == @price }
  claim if capacity < @capacity and is_moderate(@capacity / capacity) {
    result == @price * (@capacity / capacity)
  }

  if capacity >= @capacity { return @price }

  // The ratio can overflow, and the product can underflow.
  ratio = @capacity / capacity
  if ratio.is_finite() { @price * ratio } else { max(@price * @capacity / capacity, @price) }
}

pub type Resource {
  pub readonly price: NonNegative,
  // The next update will use the latest of these that's fresh. There are usually one or two.
  pub readonly pending: List<Reading> = [],
  // The last report that an update used.
  pub readonly applied: Reading? = none,
  // What to go back to when the outage ends. It's none outside one, or if no report came before it.
  pub readonly checkpoint: Checkpoint? = none,
  damping: Damping,
}
  claim @pending.size <= max_pending

  // So no measurement is used twice, or after a later one.
  claim if @applied is some(applied) {
    every reading in @pending { reading.measured_at > applied.measured_at }
  }

pub fn Resource.new(price: NonNegative, patience: Patience) -> Resource {
  Resource { price, damping: Damping.new(patience) }
}

pub fn Resource.has_fresh_report(self, now: MonotonicTime, max_age: Duration) -> Bool {
  (@applied is some(applied) and applied.is_fresh(now, max_age))
    or @pending.any(reading => reading.is_fresh(now, max_age))
}

// Whether it's in an outage at this update, which may be the one that starts or ends it.
pub fn Resource.is_out(self, now: MonotonicTime, max_age: Duration) -> Bool {
  @applied?.capacity == 0.0 or latest_fresh(@pending, now, max_age)?.capacity == 0.0
}

// Keeps the reading for the next update, unless it's a repeat or a newer one got here first.
pub fn Resource.receive(edit self, reading: Reading, max_age: Duration) -> Bool {
  if @applied is some(applied) and reading.measured_at <= applied.measured_at { return false }
  if @pending.any(other => other.supersedes(reading, max_age)) { return false }

  if @place_for(reading, max_age) is some(at) {
    @pending[at] = reading
  } else {
    @pending.push(reading)
  }

  true
}

// The position of the waiting report that this reading should replace, if any.
fn Resource.place_for(self, reading: Reading, max_age: Duration) -> Int? {
  // Of those that it supersedes, the earliest stays. Otherwise a run of readings, each a little
  // later than the last, could take the place of a true one and end too far ahead to be used.
  between = @pending.find_where(other => @pending.any(earlier => {
    earlier.measured_at < other.measured_at < reading.measured_at
      and reading.supersedes(earlier, max_age)
  }))

  if between is not none or @pending.size < max_pending { return between }

  // There's no room, so the earliest goes, of those that are superseded if there are any.
  @pending.find_min_by(other => {
    is_superseded = reading.supersedes(other, max_age) or @pending.any(later => {
      later.measured_at > other.measured_at and later.supersedes(other, max_age)
    })

    (not is_superseded, other.measured_at)
  })
}

// Moves the price by the latest fresh report that's waiting, if there is one, and drops the rest.
pub fn Resource.update(edit self, market: Market, tuning: Tuning, now: MonotonicTime) {
  claim follows_report(old self, self, now, tuning.max_age)
  claim if has_new_report(old self, now, tuning.max_age) {
    @applied is some(used)
      and answers(old @price, @price, used, market.ceiling, market.is_reserved, tuning.gain)
  }

  claim if market.is_reserved { keeps_room(old self, self) }

  claim every share: F64 {
    if market.suits(share) { rises_gently(old @price, @price, share) }
  }

  // Only the end of an outage departs from the usual step, and then only downward.
  claim if has_new_report(old self, now, tuning.max_age) and @applied is some(used) {
    usual = usual_price(old self, used, market, tuning)
    @price <= usual and @price == min(usual, price_to_go_back_to(old self, used) else usual)
  }

  // So that it can't cause a flood, it never goes below both that and the price before the outage.
  claim if has_new_report(old self, now, tuning.max_age) and @applied is some(used) {
    if old @checkpoint is some(saved) {
      @price >= min(saved.price, usual_price(old self, used, market, tuning))
    }
  }

  latest = latest_fresh(@pending, now, tuning.max_age)
  @pending.clear()
  if latest is some(reading) {
    ended = @track_outage(reading)
    before = @price
    @apply(reading, market, tuning)
    if ended is some(checkpoint) { @put_back(checkpoint, reading, before, market, tuning) }
  }

  prove rises_gently(old @price, @price, market.least_share else 0.0)
  prove every share: F64 {
    if market.suits(share) { rises_gently(old @price, @price, share) }
  } by {
    if market.suits(share) {
      half_again_keeps_order(max(old @price, market.least_share else 0.0), max(old @price, share))
    }
  }
}

fn latest_fresh(readings: [Reading], now: MonotonicTime, max_age: Duration) -> Reading? {
  claim if result is some(found) {
    is_among(found, readings) and is_recent(found.measured_at, now, max_age)
  }

  claim every other in readings {
    if is_recent(other.measured_at, now, max_age) {
      result is some(found) and other.measured_at <= found.measured_at
    }
  }

  latest = try readings.max_by(reading => (reading.is_fresh(now, max_age), reading.measured_at))
  if latest.is_fresh(now, max_age) { latest } else { none }
}

fn Resource.apply(edit self, reading: Reading, market: Market, tuning: Tuning) {
  proved require @pending.is_empty()

  claim @pending.is_empty() and @applied is some(used) and identical(used, reading)
  claim (reading.load < reading.capacity and not market.is_reserved) or @price >= old @price
  claim reading.load > reading.capacity or @price <= old @price
  claim answers(old @price, @price, reading, market.ceiling, market.is_reserved, tuning.gain)
  claim rises_gently(old @price, @price, market.least_share else 0.0)

  last_capacity = @applied?.capacity else reading.capacity
  step = @damping.observe(reading, last_capacity, market, tuning)
  @applied = reading

  scale = max(@price, market.least_share else 0.0)
  if reading.load > reading.capacity {
    stepped = raised(@price, step, scale, market.ceiling)

    // If each burst made the price catch up, the lulls between them would count for nothing.
    is_steady = not @damping.is_bursty() and not is_balanced(reading.excess())
    @price = if is_steady { max(stepped, market.caught_up(@price)) } else { stepped }
  } else if reading.load < reading.capacity and not market.is_reserved {
    @price = lowered(@price, step, scale)
  }
}

// Saves a checkpoint if the reading starts an outage, and gives it up if the reading ends one.
fn Resource.track_outage(edit self, reading: Reading) -> Checkpoint? {
  if reading.capacity > 0.0 { return @checkpoint.take() }

  if @applied is some(last) and last.capacity > 0.0 {
    @checkpoint = Checkpoint { price: @price, capacity: last.capacity, damping: Box.of(@damping) }
  } else if edit @checkpoint is some(checkpoint) {
    checkpoint.length = min(checkpoint.length + 1, long_outage)
  }

  none
}

// Ends an outage, once the reading has moved the price from the last one in the usual way.
fn Resource.put_back(
  edit self,
  checkpoint: Checkpoint,
  reading: Reading,
  last_price: NonNegative,
  market: Market,
  tuning: Tuning,
) {
  proved require reading.capacity > 0.0

  price = checkpoint.price_at(reading.capacity)

  // An overloaded price never falls. Nor does it hold still, or else a resource that kept going
  // down could stay overloaded for good.
  may_go_back = reading.load <= reading.capacity or price > last_price

  // A long outage then leaves the price far too high, and its old damping would only slow it down.
  was_long = checkpoint.length == long_outage
  if was_long and not may_go_back { return }

  // The damping forgets the outage, and the lull that its price caused. They'd pass for a burst.
  @damping = checkpoint.damping.value
  @damping.resume(was_long)
  if checkpoint.length > 1 and not may_go_back { @damping.expect_room() }
  if may_go_back and price < @price {
    @price = price
  } else {
    // The reading's step stands, so it's remembered like any other.
    _ = @damping.observe(reading, checkpoint.capacity, market, tuning)
  }
}

fn raised(price: NonNegative, step: Step, scale: NonNegative, ceiling: NonNegative) -> NonNegative {
  proved require scale >= price

  claim price <= result <= half_again(scale)
  claim if step >= 1e-13 and price < ceiling and scale >= F64.smallest_normal() {
    if price == 0.0 or is_moderate(price) { result > price }
  }

  prove step * scale >= step * price
  prove price + step * scale >= price + step * price
  prove if step >= 1e-13 and is_moderate(price) { price + step * price > price }
  prove if step >= 1e-13 and scale >= F64.smallest_normal() { step * scale > 0.0 } by {
    product_keeps_order(1e-13, step, F64.smallest_normal(), scale)
  }

  prove step * scale <= 0.5 * scale
  prove price + step * scale <= scale + step * scale
  prove scale + step * scale <= scale + 0.5 * scale
  max(price, min(price + step * scale, ceiling))
}

fn lowered(price: NonNegative, step: Step, scale: NonNegative) -> NonNegative {
  proved require scale >= price

  claim result <= price
  claim if step >= 1e-13 and is_moderate(price) { result < price }

  prove step * scale >= step * price
  prove price - step * scale <= price - step * price
  prove if step >= 1e-13 and is_moderate(price) { price - step * price < price }
  max(price - step * scale, 0.0)
}

proof fn product_keeps_order(a: F64, above_a: F64, b: F64, above_b: F64) {
  require 0.0 < a <= above_a, 0.0 < b <= above_b

  claim a * b <= above_a * above_b

  prove a * b <= above_a * b
  prove above_a * b <= above_a * above_b
}

pub proof fn half_again_keeps_order(low: F64, high: F64) {
  require 0.0 <= low <= high

  claim half_again(low) <= half_again(high)

  prove 0.5 * low <= 0.5 * high
  prove low + 0.5 * low <= high + 0.5 * low
}

// Rounding can swallow a move that's tiny beside the price, so the claims that a price does move
// leave out extreme numbers, and loads within 0.1% of the capacity.
pub spec fn is_moderate(x: F64) -> Bool { 1e-30 <= x <= 1e30 }

pub spec fn is_clearly_over(high: F64, low: F64) -> Bool {
  is_moderate(high) and 0.0 <= low <= 0.999 * high
}

// What an update does with a resource's reports, and may do to its price. It uses the latest new
// one that's fresh. The price only falls if that shows spare capacity, and only rises if it shows
// an overload. The end of an outage can also lower it where the load is just the capacity. With no
// such report, the price, its damping and its checkpoint stay as they were.
pub spec fn follows_report(
  before: Resource,
  after: Resource,
  now: MonotonicTime,
  max_age: Duration,
) -> Bool {
  after.pending.is_empty()
    and if has_new_report(before, now, max_age) {
      after.applied is some(used)
        and is_among(used, before.pending)
        and is_recent(used.measured_at, now, max_age)
        and every other in before.pending {
          if is_recent(other.measured_at, now, max_age) { other.measured_at <= used.measured_at }
        }
        and (used.load < used.capacity
          or (used.load == used.capacity and price_to_go_back_to(before, used) is not none)
          or after.price >= before.price)
        and (used.load > used.capacity or after.price <= before.price)
        and follows_outage(before, after, used)
    } else {
      after.price == before.price
        and identical(after.applied, before.applied)
        and identical(after.damping, before.damping)
        and identical(after.checkpoint, before.checkpoint)
    }
}

// An outage saves the price and the capacity from just before it, and keeps them until it ends.
spec fn follows_outage(before: Resource, after: Resource, used: Reading) -> Bool {
  opaque
  if used.capacity > 0.0 {
    after.checkpoint is none
      and if price_to_go_back_to(before, used) is some(price) { after.price <= price }
  } else if before.applied is some(last) and last.capacity > 0.0 {
    after.checkpoint is some(saved)
      and saved.price == before.price
      and saved.capacity == last.capacity
  } else {
    after.checkpoint?.price == before.checkpoint?.price
      and after.checkpoint?.capacity == before.checkpoint?.capacity
  }
}

// It's none unless the reading ends an outage, or if an overload calls for a higher price.
spec fn price_to_go_back_to(resource: Resource, used: Reading) -> F64? {
  opaque
  if used.capacity == 0.0 { return none }
  price = (try resource.checkpoint).price_at(used.capacity)
  if used.load > used.capacity and price <= resource.price { none } else { price }
}

// The price that the reading would give if there were no such thing as an outage.
spec fn usual_price(resource: Resource, used: Reading, market: Market, tuning: Tuning) -> F64 {
  opaque
  var stepped = Resource { ..resource, pending: [], checkpoint: none }
  stepped.apply(used, market, tuning)
  stepped.price
}

pub spec fn has_new_report(resource: Resource, now: MonotonicTime, max_age: Duration) -> Bool {
  any reading in resource.pending { is_recent(reading.measured_at, now, max_age) }
}

// What an update has to do to a price, however damped it is. Spare capacity lowers it unless
// that's reserved, and an overload raises it if it's below this ceiling.
pub spec fn answers(
  before: F64,
  after: F64,
  used: Reading,
  ceiling: F64,
  is_reserved: Bool,
  gain: F64,
) -> Bool {
  if gain >= 0.001 and (before == 0.0 or is_moderate(before)) {
    (if is_clearly_over(used.capacity, used.load) and before > 0.0 and not is_reserved {
      after < before
    }) and (if is_clearly_over(used.load, used.capacity) and before < ceiling { after > before })
  }
}

// Whether an update left the price no lower, unless it put it back at the end of an outage.
pub spec fn keeps_room(before: Resource, after: Resource) -> Bool {
  after.price >= before.price
    or (after.applied is some(used) and price_to_go_back_to(before, used) == after.price)
}

// Up to this price, a higher one could still slow the flow. It's zero for a paused flow.
pub spec fn slowest_price(demand: Demand, negligible_rate: F64) -> F64 {
  if demand.max_rate <= negligible_rate { return 0.0 }
  min(demand.weight / max(demand.min_rate, negligible_rate), F64.max_value())
}

pub spec fn is_recent(time: MonotonicTime, now: MonotonicTime, max_age: Duration) -> Bool {
  -max_age <= now - time <= max_age
}

pub spec fn is_among(reading: Reading, readings: [Reading]) -> Bool {
  any other in readings { identical(other, reading) }
}

// Whether the market's steps are small enough for a flow that pays this much for each resource.
pub spec fn Market.suits(self, share: F64) -> Bool {
  not @are_all_pinned and @least_share is some(least) and least <= share
}

// Whether a price went to no more than half again what it was, or half again a flow's share.
pub spec fn rises_gently(before: F64, after: F64, share: F64) -> Bool {
  after <= half_again(max(before, share))
}

pub spec fn half_again(price: F64) -> F64 { price + 0.5 * price }
