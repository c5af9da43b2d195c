// Reports that are far from those before them. One alone may be wrong, but two show a real change.

import ../flows { NonNegative }
import ./usual_capacity { UsualCapacity }
import ./window { Window, ratio_of }

// Two excesses in a row that are this many times any other in the window show a change of level.
const news_ratio = 1.5

// A load or a capacity is wild if it's above any in the window by this many times the usual
// capacity. Its excess then counts for no more than that capacity.
const wild_margin = 8.0

pub fn is_wild(
  load: NonNegative,
  capacity: NonNegative,
  earlier: Window,
  usual: UsualCapacity,
  may_lack_bursts: Bool,
) -> Bool {
  // The first overload of an outage may be a wrong report too.
  if capacity == 0.0 {
    return earlier.samples.all(sample => sample.capacity > 0.0 or sample.load == 0.0)
  }

  most = usual.measure(max(load, capacity)) - wild_margin
  if load <= capacity {
    return earlier.samples.all(sample => usual.measure(sample.capacity) < most)
  }

  not may_lack_bursts and earlier.samples.all(sample => usual.measure(sample.load) < most)
}

// It takes two reports, so that a wild one can't hand a bursty load back to the pace. They have to
// point the same way, or else the lull after a burst that cut the rates would do for the second.
pub fn is_change_of_level(load: NonNegative, capacity: NonNegative, earlier: Window) -> Bool {
  last = earlier.latest()
  if (load > capacity) != last.is_overload() { return false }
  lesser = min(imbalance(load, capacity), imbalance(last.load, last.capacity))
  earlier.samples[1..].all(sample => lesser > news_ratio * imbalance(sample.load, sample.capacity))
}

// The size of a report's excess, as the pace sees it.
fn imbalance(load: NonNegative, capacity: NonNegative) -> F64 {
  ratio = ratio_of(load, capacity)
  (ratio - 1.0).abs() / max(ratio, 1.0)
}
