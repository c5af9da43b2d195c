// How one resource moves its price in answer to its load.

import ./damping { Damping, Observation }
import ./flows { NonNegative }
import ./inboxes { Inbox }
import ./markets { Market }
import ./outages { Checkpoint }
import ./pace { Patience, is_balanced }
import ./readings { Reading, is_among, is_recent }
import ./steps {
  answers_overload, answers_spare_capacity, half_again_keeps_order, lowered, raised, rises_gently,
}
import ./tuning { Tuning }

pub type Resource {
  pub readonly price: NonNegative,
  pub readonly inbox: Inbox = Inbox.new(),
  // What to go back to when the outage ends. It's none outside one, or if no report came before it.
  pub readonly checkpoint: Checkpoint? = none,
  damping: Damping,
}

pub fn Resource.new(price: NonNegative, patience: Patience) -> Resource {
  Resource { price, damping: Damping.new(patience) }
}

pub fn Resource.receive(edit self, reading: Reading, max_age: Duration) -> Bool {
  @inbox.receive(reading, max_age)
}

// Moves the price by the latest fresh report that's waiting, if there is one, and drops the rest.
pub fn Resource.update(
  edit self,
  market: Market,
  is_room_kept: Bool,
  tuning: Tuning,
  now: MonotonicTime,
) {
  claim follows_report(old self, self, now, tuning.max_age)
  claim if (old @inbox).has_new_report(now, tuning.max_age) {
    @inbox.applied is some(used)
      and answers_overload(old @price, @price, used, market.ceiling, tuning.gain)
      and (is_room_kept or answers_spare_capacity(old @price, @price, used, tuning.gain))
  }

  claim if is_room_kept { only_falls_by_going_back(old self, self) }

  claim every mean_price: F64 {
    if market.suits(mean_price) { rises_gently(old @price, @price, mean_price) }
  }

  // Only the end of an outage departs from the usual step, and then only downward.
  claim if (old @inbox).has_new_report(now, tuning.max_age) and @inbox.applied is some(used) {
    usual = usual_price(old self, used, market, is_room_kept, tuning)
    @price <= usual and @price == min(usual, price_to_go_back_to(old self, used) else usual)
  }

  // So that it can't cause a flood, it never goes below both that and the price before the outage.
  claim if (old @inbox).has_new_report(now, tuning.max_age) and @inbox.applied is some(used) {
    if old @checkpoint is some(saved) {
      @price >= min(saved.price, usual_price(old self, used, market, is_room_kept, tuning))
    }
  }

  last = @inbox.applied
  if @inbox.use_latest(now, tuning.max_age) is some(reading) {
    last_capacity = last?.capacity else reading.capacity
    observation = Observation {
      reading,
      last_capacity,
      total_rate: market.total_rate,
      is_room_kept,
    }

    if reading.capacity == 0.0 { @note_outage(last_capacity) }
    if reading.capacity > 0.0 and @checkpoint.take() is some(checkpoint) {
      @end_outage(checkpoint, observation, market, tuning)
    } else {
      @take_step(observation, market, tuning)
    }
  }

  prove rises_gently(old @price, @price, market.least_mean_price else 0.0)
  prove every mean_price: F64 {
    if market.suits(mean_price) { rises_gently(old @price, @price, mean_price) }
  } by {
    if market.suits(mean_price) {
      half_again_keeps_order(
        max(old @price, market.least_mean_price else 0.0),
        max(old @price, mean_price),
      )
    }
  }
}

// Moves the price in the usual way.
fn Resource.take_step(edit self, observation: Observation, market: Market, tuning: Tuning) {
  spec used = observation.reading

  claim (used.load < used.capacity and not observation.is_room_kept) or @price >= old @price
  claim used.load > used.capacity or @price <= old @price
  claim answers_overload(old @price, @price, used, market.ceiling, tuning.gain)
  claim observation.is_room_kept or answers_spare_capacity(old @price, @price, used, tuning.gain)
  claim rises_gently(old @price, @price, market.least_mean_price else 0.0)

  Observation { reading, is_room_kept, .. } = observation
  step = @damping.observe(observation, tuning)
  scale = max(@price, market.least_mean_price else 0.0)
  if reading.load > reading.capacity {
    stepped = raised(@price, step, scale, market.ceiling)

    // If each burst made the price catch up, the lulls between them would count for nothing.
    is_steady = not @damping.is_bursty() and not is_balanced(reading.excess())
    @price = if is_steady { max(stepped, market.caught_up(@price)) } else { stepped }
  } else if reading.load < reading.capacity and not is_room_kept {
    @price = lowered(@price, step, scale)
  }
}

// Takes in a report with no capacity, and saves a checkpoint if the one before had some.
fn Resource.note_outage(edit self, last_capacity: NonNegative) {
  if last_capacity > 0.0 {
    @checkpoint = Checkpoint { price: @price, capacity: last_capacity, damping: Box.of(@damping) }
  } else if edit @checkpoint is some(checkpoint) {
    checkpoint.count_report()
  }
}

// Goes back to the checkpoint, as far as its rules allow. They depend on the usual step.
fn Resource.end_outage(
  edit self,
  checkpoint: Checkpoint,
  observation: Observation,
  market: Market,
  tuning: Tuning,
) {
  proved require observation.reading.capacity > 0.0

  last_price = @price
  @take_step(observation, market, tuning)
  ending = checkpoint.ending(observation.reading, last_price, usual_price: @price)
  if ending is :put_back(price) { @price = price }
  if checkpoint.damping_after(ending, observation, tuning) is some(damping) { @damping = damping }
}

// What an update does with a resource's reports, and may do to its price. It uses the latest new
// one that's fresh. The price only falls if that shows spare capacity, and only rises if it shows
// an overload. The end of an outage can also lower it where the load is just the capacity. With no
// such report, the price, its damping and its checkpoint stay as they were.
pub spec fn follows_report(
  before: Resource,
  after: Resource,
  now: MonotonicTime,
  max_age: Duration,
) -> Bool {
  after.inbox.pending.is_empty()
    and if before.inbox.has_new_report(now, max_age) {
      after.inbox.applied is some(used)
        and is_among(used, before.inbox.pending)
        and is_recent(used.measured_at, now, max_age)
        and every other in before.inbox.pending {
          if is_recent(other.measured_at, now, max_age) { other.measured_at <= used.measured_at }
        }
        and (used.load < used.capacity
          or (used.load == used.capacity and price_to_go_back_to(before, used) is not none)
          or after.price >= before.price)
        and (used.load > used.capacity or after.price <= before.price)
        and follows_outage(before, after, used)
    } else {
      after.price == before.price
        and identical(after.inbox.applied, before.inbox.applied)
        and identical(after.damping, before.damping)
        and identical(after.checkpoint, before.checkpoint)
    }
}

// An outage saves the price and the capacity from just before it, and keeps them until it ends.
spec fn follows_outage(before: Resource, after: Resource, used: Reading) -> Bool {
  opaque
  if used.capacity > 0.0 {
    after.checkpoint is none
      and if price_to_go_back_to(before, used) is some(price) { after.price <= price }
  } else if before.inbox.applied is some(last) and last.capacity > 0.0 {
    after.checkpoint is some(saved)
      and saved.price == before.price
      and saved.capacity == last.capacity
  } else {
    after.checkpoint?.price == before.checkpoint?.price
      and after.checkpoint?.capacity == before.checkpoint?.capacity
  }
}

// It's none unless the reading ends an outage, or if an overload calls for a higher price.
spec fn price_to_go_back_to(resource: Resource, used: Reading) -> F64? {
  opaque
  if used.capacity == 0.0 { return none }
  price = (try resource.checkpoint).price_at(used.capacity)
  if used.load > used.capacity and price <= resource.price { none } else { price }
}

// The price that the reading would give if there were no such thing as an outage.
spec fn usual_price(
  resource: Resource,
  used: Reading,
  market: Market,
  is_room_kept: Bool,
  tuning: Tuning,
) -> F64 {
  opaque
  var stepped = Resource { ..resource, checkpoint: none }
  last_capacity = resource.inbox.applied?.capacity else used.capacity
  total_rate = market.total_rate
  stepped.take_step(
    Observation { reading: used, last_capacity, total_rate, is_room_kept },
    market,
    tuning,
  )
  stepped.price
}

// Whether an update left the price no lower, unless it put it back at the end of an outage.
pub spec fn only_falls_by_going_back(before: Resource, after: Resource) -> Bool {
  after.price >= before.price
    or (after.inbox.applied is some(used) and price_to_go_back_to(before, used) == after.price)
}
