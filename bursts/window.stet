// A resource's last few reports, and how far they make up for each other.

import ../flows { NonNegative }

// The longest cycle that's judged by its average, in reports.
pub const window_size = 16

// A price can't cut a load to this fraction in one step, so one that does is uneven by itself.
const sharp_drop = 0.6

// No burst counts for more than this. It's well above what any cycle needs to show an overload.
const largest_ratio = 64.0

// A load over its capacity.
pub type Ratio = F64 where 0.0 <= it <= largest_ratio

// How much of an overload or of spare capacity isn't made up for, as a multiple of the usual
// capacity.
pub type Net = F64 where -largest_ratio <= it <= largest_ratio

pub fn ratio_of(load: NonNegative, capacity: NonNegative) -> Ratio {
  claim load < capacity or result >= 1.0

  if load == capacity { return 1.0 }
  if capacity > 0.0 { min(load / capacity, largest_ratio) } else { largest_ratio }
}

// The excess is what the report counts for, as a multiple of the usual capacity.
pub data Sample { load: NonNegative, capacity: NonNegative, excess: Net }

pub fn Sample.is_overload(self) -> Bool { @load > @capacity }

const blank = Sample { load: 0.0, capacity: 0.0, excess: 0.0 }

// The latest sample comes first.
pub type Window { pub readonly samples: [Sample; window_size] = [blank; window_size] }

pub fn Window.new() -> Window { Window {} }

pub fn Window.add(edit self, sample: Sample) {
  for i in reverse 1..window_size { @samples[i] = @samples[i - 1] }
  @samples[0] = sample
}

pub fn Window.latest(self) -> Sample { @samples[0] }

pub fn Window.largest_capacity(self) -> NonNegative {
  var largest: NonNegative = 0.0
  for sample in @samples { largest = max(largest, sample.capacity) }

  largest
}

pub fn Window.smallest_capacity(self) -> NonNegative {
  var smallest = @latest().capacity
  for sample in @samples { smallest = min(smallest, sample.capacity) }

  smallest
}

// Counts the sharp drops in the load. Several in a row count as one.
pub fn Window.sharp_drops(self) -> Int {
  var count = 0, was_drop = false
  for i in 1..window_size {
    is_drop = @samples[i - 1].load < sharp_drop * @samples[i].load
    if is_drop and not was_drop { count += 1 }
    was_drop = is_drop
  }

  count
}

// Adds up the excesses from the latest report back, and returns the running total that's nearest
// to zero, or zero if they cross it. Over a cycle, these nets come to the cycle's total excess.
pub fn Window.net(self) -> Net {
  claim result.abs() <= @samples[0].excess.abs()
  claim if result > 0.0 { @samples[0].excess > 0.0 }
  claim if result < 0.0 { @samples[0].excess < 0.0 }

  var total: F64 = @samples[0].excess
  var net: Net = total
  for sample in @samples[1..] {
    total += sample.excess
    if total.sign() != net.sign() { return 0.0 }
    if total.abs() < net.abs() { net = total }
  }

  net
}
