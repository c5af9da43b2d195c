// How one resource moves its price in answer to its load.

import ./damping { Damping }
import ./flows { NonNegative, Positive }
import ./markets { Market }
import ./pace { Patience, is_balanced }
import ./readings { Reading, is_among, is_clearly_over, is_moderate, is_recent }
import ./steps { half_again_keeps_order, lowered, raised, rises_gently }
import ./tuning { Tuning }

// A resource holds a few reports, since only an update knows which clock was right. There's a
// limit, so that they don't pile up if the updates stop.
pub const max_pending = 8

// An outage of this many reports is a long one, and they aren't counted any further.
const long_outage = 16

pub type OutageLength = Int where 1 <= it <= long_outage

// How things stood just before an outage, and how long that has lasted.
pub data Checkpoint {
  price: NonNegative,
  capacity: Positive,
  // It's boxed, since a larger Resource would slow every update.
  damping: Box<Damping>,
  length: OutageLength = 1,
}

// The old price, scaled up if this capacity is smaller. It's never scaled down, since the old
// capacity may have been fading faster than that price could follow.
fn Checkpoint.price_at(self, capacity: Positive) -> F64 {
  claim result >= @price
  claim if capacity >= @capacity { result == @price }
  claim if capacity < @capacity and is_moderate(@capacity / capacity) {
    result == @price * (@capacity / capacity)
  }

  if capacity >= @capacity { return @price }

  // The ratio can overflow, and the product can underflow.
  ratio = @capacity / capacity
  if ratio.is_finite() { @price * ratio } else { max(@price * @capacity / capacity, @price) }
}

pub type Resource {
  pub readonly price: NonNegative,
  // The next update will use the latest of these that's fresh. There are usually one or two.
  pub readonly pending: List<Reading> = [],
  // The last report that an update used.
  pub readonly applied: Reading? = none,
  // What to go back to when the outage ends. It's none outside one, or if no report came before it.
  pub readonly checkpoint: Checkpoint? = none,
  damping: Damping,
}
  claim @pending.size <= max_pending

  // So no measurement is used twice, or after a later one.
  claim if @applied is some(applied) {
    every reading in @pending { reading.measured_at > applied.measured_at }
  }

pub fn Resource.new(price: NonNegative, patience: Patience) -> Resource {
  Resource { price, damping: Damping.new(patience) }
}

pub fn Resource.has_fresh_report(self, now: MonotonicTime, max_age: Duration) -> Bool {
  (@applied is some(applied) and applied.is_fresh(now, max_age))
    or @pending.any(reading => reading.is_fresh(now, max_age))
}

// Whether it's in an outage at this update, which may be the one that starts or ends it.
pub fn Resource.is_out(self, now: MonotonicTime, max_age: Duration) -> Bool {
  @applied?.capacity == 0.0 or latest_fresh(@pending, now, max_age)?.capacity == 0.0
}

// Keeps the reading for the next update, unless it's a repeat or a newer one got here first.
pub fn Resource.receive(edit self, reading: Reading, max_age: Duration) -> Bool {
  if @applied is some(applied) and reading.measured_at <= applied.measured_at { return false }
  if @pending.any(other => other.supersedes(reading, max_age)) { return false }

  if @place_for(reading, max_age) is some(at) {
    @pending[at] = reading
  } else {
    @pending.push(reading)
  }

  true
}

// The position of the waiting report that this reading should replace, if any.
fn Resource.place_for(self, reading: Reading, max_age: Duration) -> Int? {
  // Of those that it supersedes, the earliest stays. Otherwise a run of readings, each a little
  // later than the last, could take the place of a true one and end too far ahead to be used.
  between = @pending.find_where(other => @pending.any(earlier => {
    earlier.measured_at < other.measured_at < reading.measured_at
      and reading.supersedes(earlier, max_age)
  }))

  if between is not none or @pending.size < max_pending { return between }

  // There's no room, so the earliest goes, of those that are superseded if there are any.
  @pending.find_min_by(other => {
    is_superseded = reading.supersedes(other, max_age) or @pending.any(later => {
      later.measured_at > other.measured_at and later.supersedes(other, max_age)
    })

    (not is_superseded, other.measured_at)
  })
}

// Moves the price by the latest fresh report that's waiting, if there is one, and drops the rest.
pub fn Resource.update(edit self, market: Market, tuning: Tuning, now: MonotonicTime) {
  claim follows_report(old self, self, now, tuning.max_age)
  claim if has_new_report(old self, now, tuning.max_age) {
    @applied is some(used)
      and answers(old @price, @price, used, market.ceiling, market.is_reserved, tuning.gain)
  }

  claim if market.is_reserved { keeps_room(old self, self) }

  claim every mean_price: F64 {
    if market.suits(mean_price) { rises_gently(old @price, @price, mean_price) }
  }

  // Only the end of an outage departs from the usual step, and then only downward.
  claim if has_new_report(old self, now, tuning.max_age) and @applied is some(used) {
    usual = usual_price(old self, used, market, tuning)
    @price <= usual and @price == min(usual, price_to_go_back_to(old self, used) else usual)
  }

  // So that it can't cause a flood, it never goes below both that and the price before the outage.
  claim if has_new_report(old self, now, tuning.max_age) and @applied is some(used) {
    if old @checkpoint is some(saved) {
      @price >= min(saved.price, usual_price(old self, used, market, tuning))
    }
  }

  latest = latest_fresh(@pending, now, tuning.max_age)
  @pending.clear()
  if latest is some(reading) {
    ended = @track_outage(reading)
    before = @price
    @apply(reading, market, tuning)
    if ended is some(checkpoint) { @put_back(checkpoint, reading, before, market, tuning) }
  }

  prove rises_gently(old @price, @price, market.least_mean_price else 0.0)
  prove every mean_price: F64 {
    if market.suits(mean_price) { rises_gently(old @price, @price, mean_price) }
  } by {
    if market.suits(mean_price) {
      half_again_keeps_order(
        max(old @price, market.least_mean_price else 0.0),
        max(old @price, mean_price),
      )
    }
  }
}

fn latest_fresh(readings: [Reading], now: MonotonicTime, max_age: Duration) -> Reading? {
  claim if result is some(found) {
    is_among(found, readings) and is_recent(found.measured_at, now, max_age)
  }

  claim every other in readings {
    if is_recent(other.measured_at, now, max_age) {
      result is some(found) and other.measured_at <= found.measured_at
    }
  }

  latest = try readings.max_by(reading => (reading.is_fresh(now, max_age), reading.measured_at))
  if latest.is_fresh(now, max_age) { latest } else { none }
}

fn Resource.apply(edit self, reading: Reading, market: Market, tuning: Tuning) {
  proved require @pending.is_empty()

  claim @pending.is_empty() and @applied is some(used) and identical(used, reading)
  claim (reading.load < reading.capacity and not market.is_reserved) or @price >= old @price
  claim reading.load > reading.capacity or @price <= old @price
  claim answers(old @price, @price, reading, market.ceiling, market.is_reserved, tuning.gain)
  claim rises_gently(old @price, @price, market.least_mean_price else 0.0)

  last_capacity = @applied?.capacity else reading.capacity
  step = @damping.observe(reading, last_capacity, market, tuning)
  @applied = reading

  scale = max(@price, market.least_mean_price else 0.0)
  if reading.load > reading.capacity {
    stepped = raised(@price, step, scale, market.ceiling)

    // If each burst made the price catch up, the lulls between them would count for nothing.
    is_steady = not @damping.is_bursty() and not is_balanced(reading.excess())
    @price = if is_steady { max(stepped, market.caught_up(@price)) } else { stepped }
  } else if reading.load < reading.capacity and not market.is_reserved {
    @price = lowered(@price, step, scale)
  }
}

// Saves a checkpoint if the reading starts an outage, and gives it up if the reading ends one.
fn Resource.track_outage(edit self, reading: Reading) -> Checkpoint? {
  if reading.capacity > 0.0 { return @checkpoint.take() }

  if @applied is some(last) and last.capacity > 0.0 {
    @checkpoint = Checkpoint { price: @price, capacity: last.capacity, damping: Box.of(@damping) }
  } else if edit @checkpoint is some(checkpoint) {
    checkpoint.length = min(checkpoint.length + 1, long_outage)
  }

  none
}

// Ends an outage, once the reading has moved the price from the last one in the usual way.
fn Resource.put_back(
  edit self,
  checkpoint: Checkpoint,
  reading: Reading,
  last_price: NonNegative,
  market: Market,
  tuning: Tuning,
) {
  proved require reading.capacity > 0.0

  price = checkpoint.price_at(reading.capacity)

  // An overloaded price never falls. Nor does it hold still, or else a resource that kept going
  // down could stay overloaded for good.
  may_go_back = reading.load <= reading.capacity or price > last_price

  // A long outage then leaves the price far too high, and its old damping would only slow it down.
  was_long = checkpoint.length == long_outage
  if was_long and not may_go_back { return }

  // The damping forgets the outage, and the lull that its price caused. They'd pass for a burst.
  @damping = checkpoint.damping.value
  @damping.resume(was_long)
  if checkpoint.length > 1 and not may_go_back { @damping.expect_room() }
  if may_go_back and price < @price {
    @price = price
  } else {
    // The reading's step stands, so it's remembered like any other.
    _ = @damping.observe(reading, checkpoint.capacity, market, tuning)
  }
}

// What an update does with a resource's reports, and may do to its price. It uses the latest new
// one that's fresh. The price only falls if that shows spare capacity, and only rises if it shows
// an overload. The end of an outage can also lower it where the load is just the capacity. With no
// such report, the price, its damping and its checkpoint stay as they were.
pub spec fn follows_report(
  before: Resource,
  after: Resource,
  now: MonotonicTime,
  max_age: Duration,
) -> Bool {
  after.pending.is_empty()
    and if has_new_report(before, now, max_age) {
      after.applied is some(used)
        and is_among(used, before.pending)
        and is_recent(used.measured_at, now, max_age)
        and every other in before.pending {
          if is_recent(other.measured_at, now, max_age) { other.measured_at <= used.measured_at }
        }
        and (used.load < used.capacity
          or (used.load == used.capacity and price_to_go_back_to(before, used) is not none)
          or after.price >= before.price)
        and (used.load > used.capacity or after.price <= before.price)
        and follows_outage(before, after, used)
    } else {
      after.price == before.price
        and identical(after.applied, before.applied)
        and identical(after.damping, before.damping)
        and identical(after.checkpoint, before.checkpoint)
    }
}

// An outage saves the price and the capacity from just before it, and keeps them until it ends.
spec fn follows_outage(before: Resource, after: Resource, used: Reading) -> Bool {
  opaque
  if used.capacity > 0.0 {
    after.checkpoint is none
      and if price_to_go_back_to(before, used) is some(price) { after.price <= price }
  } else if before.applied is some(last) and last.capacity > 0.0 {
    after.checkpoint is some(saved)
      and saved.price == before.price
      and saved.capacity == last.capacity
  } else {
    after.checkpoint?.price == before.checkpoint?.price
      and after.checkpoint?.capacity == before.checkpoint?.capacity
  }
}

// It's none unless the reading ends an outage, or if an overload calls for a higher price.
spec fn price_to_go_back_to(resource: Resource, used: Reading) -> F64? {
  opaque
  if used.capacity == 0.0 { return none }
  price = (try resource.checkpoint).price_at(used.capacity)
  if used.load > used.capacity and price <= resource.price { none } else { price }
}

// The price that the reading would give if there were no such thing as an outage.
spec fn usual_price(resource: Resource, used: Reading, market: Market, tuning: Tuning) -> F64 {
  opaque
  var stepped = Resource { ..resource, pending: [], checkpoint: none }
  stepped.apply(used, market, tuning)
  stepped.price
}

pub spec fn has_new_report(resource: Resource, now: MonotonicTime, max_age: Duration) -> Bool {
  any reading in resource.pending { is_recent(reading.measured_at, now, max_age) }
}

// What an update has to do to a price, however damped it is. Spare capacity lowers it unless
// that's reserved, and an overload raises it if it's below this ceiling.
pub spec fn answers(
  before: F64,
  after: F64,
  used: Reading,
  ceiling: F64,
  is_reserved: Bool,
  gain: F64,
) -> Bool {
  if gain >= 0.001 and (before == 0.0 or is_moderate(before)) {
    (if is_clearly_over(used.capacity, used.load) and before > 0.0 and not is_reserved {
      after < before
    }) and (if is_clearly_over(used.load, used.capacity) and before < ceiling { after > before })
  }
}

// Whether an update left the price no lower, unless it put it back at the end of an outage.
pub spec fn keeps_room(before: Resource, after: Resource) -> Bool {
  after.price >= before.price
    or (after.applied is some(used) and price_to_go_back_to(before, used) == after.price)
}
