// What a resource saves when an outage starts, and how much of that it goes back to at the end.

import ./damping { Aftereffect, Damping, Observation }
import ./flows { NonNegative, Positive }
import ./readings { Reading, is_moderate }
import ./tuning { Tuning }

// An outage of this many reports is a long one, and they aren't counted any further.
const long_outage = 16

pub type OutageLength = Int where 1 <= it <= long_outage

// How things stood just before an outage, and how long that has lasted.
pub data Checkpoint {
  price: NonNegative,
  capacity: Positive,
  // It's boxed, since a larger Resource would slow every update.
  damping: Box<Damping>,
  length: OutageLength = 1,
}

pub fn Checkpoint.count_report(edit self) { @length = min(@length + 1, long_outage) }

// The old price, scaled up if this capacity is smaller. It's never scaled down, since the old
// capacity may have been fading faster than that price could follow.
pub fn Checkpoint.price_at(self, capacity: Positive) -> F64 {
  claim result >= @price
  claim if capacity >= @capacity { result == @price }
  claim if capacity < @capacity and is_moderate(@capacity / capacity) {
    result == @price * (@capacity / capacity)
  }

  if capacity >= @capacity { return @price }

  // The ratio can overflow, and the product can underflow.
  ratio = @capacity / capacity
  if ratio.is_finite() { @price * ratio } else { max(@price * @capacity / capacity, @price) }
}

// What the report that ends an outage does to the price. Its usual step stands in the last two.
pub type Ending = put_back(NonNegative) | low_enough | overloaded

// The rule for the price. The two prices are from before and after the report's usual step.
pub fn Checkpoint.ending(
  self,
  reading: Reading,
  last_price: NonNegative,
  usual_price: NonNegative,
) -> Ending {
  proved require reading.capacity > 0.0

  price = @price_at(reading.capacity)

  // An overloaded price never falls. Nor does it hold still, or else a resource that kept going
  // down could stay overloaded for good.
  if reading.load > reading.capacity and price <= last_price { return :overloaded }
  if price < usual_price { :put_back(price) } else { :low_enough }
}

// The rule for the damping. It returns the saved one, ready to carry on, or none if that isn't put
// back. The saved one never saw the outage, or the lull that its price caused, which together would
// pass for a burst.
pub fn Checkpoint.damping_after(
  self,
  ending: Ending,
  observation: Observation,
  tuning: Tuning,
) -> Damping? {
  aftereffect = try aftereffect_of(ending, @length)
  var damping = @damping.value
  damping.resume(aftereffect)
  if ending is :put_back(_) { return damping }

  // The report's step stands, so it's remembered as if it had come next.
  _ = damping.observe(Observation { ..observation, last_capacity: @capacity }, tuning)
  damping
}

// A long outage that ends in an overload leaves the price far too high. The saved damping would
// only slow its way down, so that isn't put back.
table aftereffect_of(ending: Ending, length: OutageLength) -> Aftereffect? {
  :overloaded | outages.long_outage => none
  _           | outages.long_outage => :hidden_burst
  _           | 1                   => :slight
  :overloaded | _                   => :high_price
  _           | _                   => :slight
}
