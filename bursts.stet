// Judges a bursty load by its average. One report's excess can't do that, since it counts an idle
// report for as much as the worst overload. So once a load keeps bursting, each report counts in
// full, less whatever the reports just before it make up for. A price then holds still through a
// cycle that fits the capacity, and only moves by what's left over.
//
// That's only safe if the price moves slowly, so a steady load is left to the pace.
//
// The capacity may change too. So each excess is measured by an average of the capacities, and not
// by its own report's, which would make an overload in a dip outweigh all of the room between dips.

import ./flows { NonNegative, representable }

// The longest cycle that's judged by its average, in reports.
const window = 16

// A burst is an overload that follows a lull. Its ratio has to be this far above the lull's, unless
// the lull is a deep one. Anything less is noise, whose plain excesses do average out.
const least_swing = 0.25
const deep_lull = 0.875

// A load is bursty after this many bursts that each came within a window of the last. A steady
// load can overshoot too, but its swings die away or are longer.
const bursts_needed = 3

// It stays bursty until it has gone this long without one, since random bursts leave longer gaps.
const longest_calm = 2 * window

// Two excesses in a row that are this many times any other in the window show a change of level.
const news_ratio = 1.5

// A load or a capacity is wild if it's above any in the window by this many times the usual
// capacity. Its excess then counts for no more than that capacity.
const wild_margin = 8.0

// The usual capacity goes this part of the way to each report's. That's as fast as a bursty load
// follows it at the default gain, so the two have the same average, however the capacity changes.
const capacity_weight = 1.0 / 64.0

// But it's never more than this many times the largest in the window, so that a deep drop that
// lasts is answered sooner.
const most_capacity_lag = 4.0

// A price can't cut a load to this fraction in one step, so one that does is uneven by itself.
const sharp_drop = 0.6

// No burst counts for more than this. It's well above what any cycle needs to show an overload.
const largest_ratio = 64.0

// A price that isn't put back after an outage is many powers of ten too high, and bursts that no
// price can slow would keep it creeping down. So it speeds up once its net spare capacity has come
// to this many reports' worth. A net overload takes twice its size off that, so random lulls seldom
// add up to it.
const usual_slack = 32.0
const most_slack = 64.0
const overload_weight = 2.0

// An outage can hide a burst, or leave the price a little too high. The lulls that follow would
// flood the resource at the full haste, so there's less for this many reports.
const aftermath = 4 * window
const most_haste_in_aftermath = 8.0

// A load over its capacity.
type Ratio = F64 where 0.0 <= it <= largest_ratio

// How much of an overload or of spare capacity isn't made up for, as a multiple of the usual
// capacity.
pub type Net = F64 where -largest_ratio <= it <= largest_ratio

// How many times as fast as usual a bursty load's price moves.
pub type Haste = F64 where 1.0 <= it <= most_slack - usual_slack

type Slack = F64 where 0.0 <= it <= most_slack
type BurstCount = Int where 0 <= it <= bursts_needed
type Calm = Int where 0 <= it <= longest_calm
type Aftermath = Int where 0 <= it <= aftermath

// The excess is what the report counts for, as a multiple of the usual capacity.
data Sample { load: NonNegative, capacity: NonNegative, excess: Net }

pub type Bursts {
  // The latest comes first.
  samples: [Sample; window] = [Sample { load: 0.0, capacity: 0.0, excess: 0.0 }; window],
  // It's zero before the first report, and during an outage, where any load counts in full.
  usual_capacity: NonNegative = 0.0,
  // The lowest ratio since the last burst, or 1 if there hasn't been a lull.
  trough: Ratio = 1.0,
  // The capacity that the latest lull was judged by.
  lull_capacity: NonNegative = 0.0,
  count: BurstCount = 0,
  // How many reports have come since the last burst.
  calm: Calm = 0,
  // The net spare capacity that has built up while the load has been bursty.
  slack: Slack = 0.0,
  // How many reports have come since the last outage, here or elsewhere on a flow's route.
  since_outage: Aftermath = aftermath,
  // Whether the lulls just after it are put down to a burst that it hid.
  is_awaiting_burst: Bool = false,
}

pub fn Bursts.new() -> Bursts { Bursts {} }

// What one report comes to, given those before it.
pub data Verdict {
  // What it counts for before any of it is made up for, as a multiple of the capacity.
  excess: F64,
  // What's left of that. It's none unless the load is bursty.
  net: Net? = none,
  haste: Haste = 1.0,
}

pub fn Bursts.observe(edit self, load: NonNegative, capacity: NonNegative) -> Verdict {
  has_gone_calm = @calm >= if @is_bursty() { longest_calm } else { window }
  if has_gone_calm or (not @has_gap() and @is_news(load, capacity)) { @count = 0 }
  @calm = min(@calm + 1, longest_calm)

  @remember(load, capacity)
  @look_for_burst(load, capacity)
  is_excused = @has_gap() and @is_awaiting_burst and load < capacity
  @since_outage = min(@since_outage + 1, aftermath)

  excess = @latest_excess()
  if not @is_bursty() {
    @slack = 0.0
    return Verdict { excess }
  }

  net = if is_excused { 0.0 } else { @net() }

  // A capacity that has just risen still only has one report's worth to spare.
  spent = if net > 0.0 { overload_weight * net } else { net / max(@in_capacities(capacity), 1.0) }
  @slack = (@slack - spent).clamp(0.0, most_slack)
  Verdict { excess, net, haste: @haste() }
}

// Takes in spare capacity that won't move the price. It can make up for a bursty load's next burst,
// but it doesn't start a bursty spell, end one, or bring haste.
pub fn Bursts.overlook(edit self, load: NonNegative, capacity: NonNegative) {
  if not @is_bursty() { return }
  @since_outage = 0
  @remember(load, capacity)
  @look_for_burst(load, capacity)
}

fn Bursts.in_capacities(self, amount: NonNegative) -> Ratio { ratio_of(amount, @usual_capacity) }

fn Bursts.remember(edit self, load: NonNegative, capacity: NonNegative) {
  @usual_capacity = @usual_after(capacity)
  var excess: Net = @in_capacities(load) - @in_capacities(capacity)
  if @is_wild(load, capacity) { excess = excess.clamp(-1.0, 1.0) }
  for i in reverse 1..window { @samples[i] = @samples[i - 1] }
  @samples[0] = Sample { load, capacity, excess }
}

fn Bursts.usual_after(self, capacity: NonNegative) -> NonNegative {
  usual = @usual_capacity
  if usual == 0.0 or capacity == 0.0 or capacity == usual { return capacity }

  // It at most doubles, so that a wild capacity soon wears off.
  moved = min(usual + capacity_weight * (capacity - usual), 2.0 * usual)
  representable(min(moved, most_capacity_lag * max(capacity, @largest_capacity())))
}

fn Bursts.is_wild(self, load: NonNegative, capacity: NonNegative) -> Bool {
  // The first overload of an outage may be a wrong report too.
  if capacity == 0.0 {
    return @samples.all(sample => sample.capacity > 0.0 or sample.load == 0.0)
  }

  most = @in_capacities(max(load, capacity)) - wild_margin
  if load <= capacity {
    return @samples.all(sample => @in_capacities(sample.capacity) < most)
  }

  not @has_gap() and @samples.all(sample => @in_capacities(sample.load) < most)
}

fn Bursts.look_for_burst(edit self, load: NonNegative, capacity: NonNegative) {
  drops = @sharp_drops()

  // A bursty load may never cross its reports' own capacities, if those swing with it or further.
  mark = if (@is_bursty() or drops >= bursts_needed) and not @has_gap() {
    min(@usual_capacity, @largest_capacity())
  } else {
    capacity
  }

  // A load that's uneven by itself may be far from the usual one, so either will do to show it.
  is_uneven = drops > 0
  other_mark = if is_uneven { capacity } else { mark }
  ratio = ratio_of(load, min(mark, other_mark))
  @trough = min(@trough, ratio_of(load, max(mark, other_mark)))
  if load <= mark { @lull_capacity = mark }

  // An overload isn't a burst if it may only be the capacity that has moved.
  has_swung = @trough < 1.0 < ratio and (ratio - @trough > least_swing or @trough < deep_lull)
  if has_swung and (is_uneven or load > @lull_capacity) {
    @trough = 1.0
    @count = min(@count + 1, bursts_needed)
    @calm = 0
    @is_awaiting_burst = false
  } else if capacity == 0.0 and load > 0.0 {
    @trough = 1.0  // An outage ends the lull.
  }
}

// Several in a row count as one.
fn Bursts.sharp_drops(self) -> Int {
  var count = 0, was_drop = false
  for i in 1..window {
    is_drop = @samples[i - 1].load < sharp_drop * @samples[i].load
    if is_drop and not was_drop { count += 1 }
    was_drop = is_drop
  }

  count
}

fn Bursts.largest_capacity(self) -> NonNegative {
  var largest: NonNegative = 0.0
  for sample in @samples { largest = max(largest, sample.capacity) }

  largest
}

// The haste for the latest report. An overload has none, so that it can't cut the rates too far.
fn Bursts.haste(self) -> Haste {
  claim if @slack <= usual_slack { result == 1.0 }

  if @samples[0].load > @samples[0].capacity { return 1.0 }
  haste = max(@slack - usual_slack, 1.0)
  if @since_outage < aftermath { min(haste, most_haste_in_aftermath) } else { haste }
}

// What the latest report counts for, before any of it is made up for. After a lasting rise in the
// capacity it's measured by the new one, or it would seem to shrink as the usual one caught up.
fn Bursts.latest_excess(self) -> F64 {
  var smallest = @samples[0].capacity
  for sample in @samples { smallest = min(smallest, sample.capacity) }

  @samples[0].excess / max(@in_capacities(smallest), 1.0)
}

pub fn Bursts.is_bursty(self) -> Bool { @count == bursts_needed }

// Carries on after an outage, whose reports it hasn't seen. There may have been a burst among them,
// and a long outage is sure to have had one.
pub fn Bursts.resume(edit self, was_long: Bool) {
  @calm = 0
  @since_outage = 0

  // It doesn't wait twice running, or a load with room to spare might never be heard.
  @is_awaiting_burst = was_long and not @is_awaiting_burst
}

// A window with an outage in it may lack the usual bursts or lulls, so the next would seem wild, or
// like news.
fn Bursts.has_gap(self) -> Bool { @since_outage < window }

// It takes two reports, so that a wild one can't hand a bursty load back to the pace. They have to
// point the same way, or else the lull after a burst that cut the rates would do for the second.
fn Bursts.is_news(self, load: NonNegative, capacity: NonNegative) -> Bool {
  if (load > capacity) != (@samples[0].load > @samples[0].capacity) { return false }
  lesser = min(imbalance(load, capacity), imbalance(@samples[0].load, @samples[0].capacity))
  @samples[1..].all(sample => lesser > news_ratio * imbalance(sample.load, sample.capacity))
}

fn ratio_of(load: NonNegative, capacity: NonNegative) -> Ratio {
  claim load < capacity or result >= 1.0

  if load == capacity { return 1.0 }
  if capacity > 0.0 { min(load / capacity, largest_ratio) } else { largest_ratio }
}

// The size of a report's excess, as the pace sees it.
fn imbalance(load: NonNegative, capacity: NonNegative) -> F64 {
  ratio = ratio_of(load, capacity)
  (ratio - 1.0).abs() / max(ratio, 1.0)
}

// Adds up the excesses from the latest report back, and returns the running total that's nearest
// to zero, or zero if they cross it. Over a cycle, these nets come to the cycle's total excess.
fn Bursts.net(self) -> Net {
  claim result.abs() <= @samples[0].excess.abs()
  claim if result > 0.0 { @samples[0].excess > 0.0 }
  claim if result < 0.0 { @samples[0].excess < 0.0 }

  var total: F64 = @samples[0].excess
  var net: Net = total
  for sample in @samples[1..] {
    total += sample.excess
    if total.sign() != net.sign() { return 0.0 }
    if total.abs() < net.abs() { net = total }
  }

  net
}
