// A report whose numbers have been checked.

import ./flows { NonNegative }
import ./pace { Excess }

pub data Reading { load: NonNegative, capacity: NonNegative, measured_at: MonotonicTime }

// A time far ahead of now is no more to be trusted than one far behind. If it were, that report
// would never go stale, and no true one could follow it.
pub fn Reading.is_fresh(self, now: MonotonicTime, max_age: Duration) -> Bool {
  claim result == (-max_age <= now - @measured_at <= max_age)

  (now - @measured_at).abs() <= max_age
}

// Whether this can stand in for the other reading. One that's more than max_age later doesn't,
// since it may be from a wrong clock, and only an update knows the time.
pub fn Reading.supersedes(self, other: Reading, max_age: Duration) -> Bool {
  0s <= @measured_at - other.measured_at <= max_age
}

// The excess demand, from -1 for an idle resource to 1 for one that has a load and no capacity.
pub fn Reading.excess(self) -> Excess {
  claim if is_clearly_over(@load, @capacity) { result >= 0.0005 }
  claim if is_clearly_over(@capacity, @load) { result <= -0.0005 }

  if @load == @capacity { 0.0 } else { (@load - @capacity) / max(@load, @capacity) }
}

// Rounding can swallow a move that's tiny beside the price, so the claims that a price does move
// leave out extreme numbers, and loads within 0.1% of the capacity.
pub spec fn is_moderate(x: F64) -> Bool { 1e-30 <= x <= 1e30 }

pub spec fn is_clearly_over(high: F64, low: F64) -> Bool {
  is_moderate(high) and 0.0 <= low <= 0.999 * high
}

pub spec fn is_recent(time: MonotonicTime, now: MonotonicTime, max_age: Duration) -> Bool {
  -max_age <= now - time <= max_age
}

pub spec fn is_among(reading: Reading, readings: [Reading]) -> Bool {
  any other in readings { identical(other, reading) }
}
