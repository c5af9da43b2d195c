// An average of a resource's capacities. Each excess is measured by this, and not by its own
// report's capacity, which would make an overload in a dip outweigh all of the room between dips.

import ../flows { NonNegative, representable }
import ./window { Ratio, Window, ratio_of }

// The usual capacity goes this part of the way to each report's. That's as fast as a bursty load
// follows it at the default gain, so the two have the same average, however the capacity changes.
const capacity_weight = 1.0 / 64.0

// But it's never more than this many times the largest in the window, so that a deep drop that
// lasts is answered sooner.
const most_capacity_lag = 4.0

// It's zero before the first report, and during an outage, where any load counts in full.
pub type UsualCapacity { pub readonly amount: NonNegative = 0.0 }

pub fn UsualCapacity.new() -> UsualCapacity { UsualCapacity {} }

// Moves toward a report's capacity, given the reports before it.
pub fn UsualCapacity.follow(edit self, capacity: NonNegative, earlier: Window) {
  if @amount == 0.0 or capacity == 0.0 or capacity == @amount {
    @amount = capacity
    return
  }

  // It at most doubles, so that a wild capacity soon wears off.
  moved = min(@amount + capacity_weight * (capacity - @amount), 2.0 * @amount)
  @amount = representable(min(moved, most_capacity_lag * max(capacity, earlier.largest_capacity())))
}

// Returns a load or a capacity as a multiple of the usual capacity.
pub fn UsualCapacity.measure(self, quantity: NonNegative) -> Ratio { ratio_of(quantity, @amount) }
