// Judges a bursty load by its average. One report's excess can't do that, since it counts an idle
// report for as much as the worst overload. So once a load keeps bursting, each report counts in
// full, less whatever the reports just before it make up for. A price then holds still through a
// cycle that fits the capacity, and only moves by what's left over.
//
// That's only safe if the price moves slowly, so a steady load is left to the pace.

import ./flows { NonNegative }
import ./pace { Excess }

// The longest cycle that's judged by its average, in reports.
const window = 16

// A burst is an overload that follows a lull. Its ratio has to be this far above the lull's, unless
// the lull is a deep one. Anything less is noise, whose plain excesses do average out.
const least_swing = 0.25
const deep_lull = 0.875

// A load is bursty after this many bursts that each came within a window of the last. A steady
// load can overshoot too, but its swings die away or are longer.
const bursts_needed = 3

// It stays bursty until it has gone this long without one, since random bursts leave longer gaps.
const longest_calm = 2 * window

// Two excesses in a row that are this many times any other in the window show a change of level.
const news_ratio = 1.5

// A ratio that's this far above any in the window is wild, and only counts as a plain overload.
const wild_margin = 8.0
const plain_overload = 2.0

// No burst counts for more than this. It's well above what any cycle needs to show an overload.
const largest_ratio = 64.0

// A price that isn't put back after an outage is many powers of ten too high, and bursts that no
// price can slow would keep it creeping down. So it speeds up once its net spare capacity has come
// to this many reports' worth. A net overload takes twice its size off that, so random lulls seldom
// add up to it.
const usual_slack = 32.0
const most_slack = 64.0
const overload_weight = 2.0

// An outage can hide a burst, or leave the price a little too high. The lulls that follow would
// flood the resource at the full haste, so there's less for this many reports.
const aftermath = 4 * window
const most_haste_in_aftermath = 8.0

// A load over its capacity.
type Ratio = F64 where 0.0 <= it <= largest_ratio

// How much of an overload or of spare capacity isn't made up for, as a multiple of the capacity.
pub type Net = F64 where -largest_ratio <= it <= largest_ratio

// How many times as fast as usual a bursty load's price moves.
pub type Haste = F64 where 1.0 <= it <= most_slack - usual_slack

type Slack = F64 where 0.0 <= it <= most_slack
type BurstCount = Int where 0 <= it <= bursts_needed
type Calm = Int where 0 <= it <= longest_calm
type Aftermath = Int where 0 <= it <= aftermath

data Sample { reported: Ratio, counted: Ratio }

pub type Bursts {
  // The latest comes first.
  samples: [Sample; window] = [Sample { reported: 1.0, counted: 1.0 }; window],
  // The lowest ratio since the last burst, or 1 if there hasn't been a lull.
  trough: Ratio = 1.0,
  count: BurstCount = 0,
  // How many reports have come since the last burst.
  calm: Calm = 0,
  // The net spare capacity that has built up while the load has been bursty.
  slack: Slack = 0.0,
  // How many reports have come since the last outage, here or elsewhere on a flow's route.
  since_outage: Aftermath = aftermath,
  // Whether the lulls just after it are put down to a burst that it hid.
  is_awaiting_burst: Bool = false,
}

pub fn Bursts.new() -> Bursts { Bursts {} }

// Takes in one report, and returns its net excess if the load is bursty. The excess at the last
// capacity is as for `Pace.observe`, and tells a burst from a capacity that dropped.
pub fn Bursts.observe(
  edit self,
  load: NonNegative,
  capacity: NonNegative,
  excess_at_last_capacity: Excess,
) -> Net? {
  ratio = ratio_of(load, capacity)
  has_gone_calm = @calm >= if @is_bursty() { longest_calm } else { window }
  if has_gone_calm or (not @has_gap() and @is_news(ratio)) { @count = 0 }
  @calm = min(@calm + 1, longest_calm)

  @trough = min(@trough, ratio)
  if @trough < 1.0 < ratio and (ratio - @trough > least_swing or @trough < deep_lull) {
    @trough = 1.0
    if excess_at_last_capacity > 0.0 {
      @count = min(@count + 1, bursts_needed)
      @calm = 0
      @is_awaiting_burst = false
    }
  }

  is_wild = @samples.all(sample => ratio > sample.reported + wild_margin)
    and (not @has_gap() or capacity == 0.0)
  is_excused = @has_gap() and @is_awaiting_burst and ratio < 1.0
  @since_outage = min(@since_outage + 1, aftermath)
  @remember(Sample { reported: ratio, counted: if is_wild { plain_overload } else { ratio } })

  if not @is_bursty() {
    @slack = 0.0
    return none
  }

  net = if is_excused { 0.0 } else { @net() }
  spent = if net > 0.0 { overload_weight * net } else { net }
  @slack = (@slack - spent).clamp(0.0, most_slack)
  net
}

// Takes in spare capacity that won't move the price. It can make up for a bursty load's next burst,
// but it doesn't start a bursty spell, end one, or bring haste.
pub fn Bursts.overlook(edit self, load: NonNegative, capacity: NonNegative) {
  if not @is_bursty() { return }
  ratio = ratio_of(load, capacity)
  @trough = min(@trough, ratio)
  @since_outage = 0
  @remember(Sample { reported: ratio, counted: ratio })
}

fn Bursts.remember(edit self, sample: Sample) {
  for i in reverse 1..window { @samples[i] = @samples[i - 1] }
  @samples[0] = sample
}

// The haste for the latest report. An overload has none, so that it can't cut the rates too far.
pub fn Bursts.haste(self) -> Haste {
  claim if @slack <= usual_slack { result == 1.0 }

  if @samples[0].reported > 1.0 { return 1.0 }
  haste = max(@slack - usual_slack, 1.0)
  if @since_outage < aftermath { min(haste, most_haste_in_aftermath) } else { haste }
}

// What the latest report counts for, before any of it is made up for.
pub fn Bursts.latest_excess(self) -> Net { @samples[0].counted - 1.0 }

pub fn Bursts.is_bursty(self) -> Bool { @count == bursts_needed }

// Carries on after an outage, whose reports it hasn't seen. There may have been a burst among them,
// and a long outage is sure to have had one.
pub fn Bursts.resume(edit self, was_long: Bool) {
  @calm = 0
  @since_outage = 0

  // It doesn't wait twice running, or a load with room to spare might never be heard.
  @is_awaiting_burst = was_long and not @is_awaiting_burst
}

// A window with an outage in it may lack the usual bursts or lulls, so the next would seem wild, or
// like news.
fn Bursts.has_gap(self) -> Bool { @since_outage < window }

// It takes two reports, so that a wild one can't hand a bursty load back to the pace.
fn Bursts.is_news(self, ratio: Ratio) -> Bool {
  lesser = min(imbalance(ratio), imbalance(@samples[0].reported))
  @samples[1..].all(sample => lesser > news_ratio * imbalance(sample.reported))
}

fn ratio_of(load: NonNegative, capacity: NonNegative) -> Ratio {
  claim load < capacity or result >= 1.0

  if load == capacity { return 1.0 }
  if capacity > 0.0 { min(load / capacity, largest_ratio) } else { largest_ratio }
}

// The size of the excess that goes with this ratio.
fn imbalance(ratio: Ratio) -> F64 { (ratio - 1.0).abs() / max(ratio, 1.0) }

// Adds up the excesses from the latest report back, and returns the running total that's nearest
// to zero, or zero if they cross it. Over a cycle, these nets come to the cycle's total excess.
fn Bursts.net(self) -> Net {
  claim result.abs() <= (@samples[0].counted - 1.0).abs()
  claim if result > 0.0 { @samples[0].counted > 1.0 }
  claim if result < 0.0 { @samples[0].counted < 1.0 }

  var total = @samples[0].counted - 1.0
  var net: Net = total
  for sample in @samples[1..] {
    total += sample.counted - 1.0
    if total.sign() != net.sign() { return 0.0 }
    if total.abs() < net.abs() { net = total }
  }

  net
}
