// Judges a bursty load by its average. One report's excess can't do that, since it counts an idle
// report for as much as the worst overload. So once a load keeps bursting, each report counts in
// full, less whatever the reports just before it make up for. A price then holds still through a
// cycle that fits the capacity, and only moves by what's left over.
//
// That's only safe if the price moves slowly, so a steady load is left to the pace.

import ./bursts/gaps { Gap }
import ./bursts/haste { Haste, Slack }
import ./bursts/outliers { is_change_of_level, is_wild }
import ./bursts/usual_capacity { UsualCapacity }
import ./bursts/window { Net, Ratio, Sample, Window, ratio_of, window_size }
import ./flows { NonNegative }

// A burst is an overload that follows a lull. Its ratio has to be this far above the lull's, unless
// the lull is a deep one. Anything less is noise, whose plain excesses do average out.
const least_swing = 0.25
const deep_lull = 0.875

// A load is bursty after this many bursts that each came within a window of the last. A steady
// load can overshoot too, but its swings die away or are longer.
const bursts_needed = 3

// It stays bursty until it has gone this long without one, since random bursts leave longer gaps.
const longest_calm = 2 * window_size

type BurstCount = Int where 0 <= it <= bursts_needed
type Calm = Int where 0 <= it <= longest_calm

pub type Bursts {
  window: Window = Window.new(),
  usual_capacity: UsualCapacity = UsualCapacity.new(),
  // The lowest ratio since the last burst, or 1 if there hasn't been a lull.
  trough: Ratio = 1.0,
  // The capacity that the latest lull was judged by.
  lull_capacity: NonNegative = 0.0,
  count: BurstCount = 0,
  // How many reports have come since the last burst.
  calm: Calm = 0,
  slack: Slack = Slack.new(),
  last_gap: Gap = Gap.long_ago(),
}

pub fn Bursts.new() -> Bursts { Bursts {} }

// What one report comes to, given those before it.
pub data Verdict {
  // What it counts for before any of it is made up for, as a multiple of the capacity.
  excess: F64,
  // What's left of that. It's none unless the load is bursty.
  net: Net? = none,
  haste: Haste = 1.0,
}

pub fn Bursts.observe(edit self, load: NonNegative, capacity: NonNegative) -> Verdict {
  has_gone_calm = @calm >= if @is_bursty() { longest_calm } else { window_size }
  if has_gone_calm
      or (not @last_gap.is_in_window() and is_change_of_level(load, capacity, @window)) {
    @count = 0
  }

  @calm = min(@calm + 1, longest_calm)

  @remember(load, capacity)
  @look_for_burst(load, capacity)
  is_excused = load < capacity and @last_gap.excuses_lulls()
  @last_gap.recede()

  excess = @latest_excess()
  if not @is_bursty() {
    @slack = Slack.new()
    return Verdict { excess }
  }

  net = if is_excused { 0.0 } else { @window.net() }
  @slack.add(net, @usual_capacity.measure(capacity))
  Verdict { excess, net, haste: @slack.haste(@window.latest(), @last_gap) }
}

// Takes in spare capacity that's kept for a stopped flow. It can make up for a bursty load's next
// burst, but it doesn't start a bursty spell, end one, or bring haste.
pub fn Bursts.overlook(edit self, load: NonNegative, capacity: NonNegative) {
  if not @is_bursty() { return }
  @last_gap.note_missing_load()
  @remember(load, capacity)
  @look_for_burst(load, capacity)
}

fn Bursts.remember(edit self, load: NonNegative, capacity: NonNegative) {
  @usual_capacity.follow(capacity, @window)
  var excess: Net = @usual_capacity.measure(load) - @usual_capacity.measure(capacity)
  if is_wild(load, capacity, @window, @usual_capacity, may_lack_bursts: @last_gap.is_in_window()) {
    excess = excess.clamp(-1.0, 1.0)
  }

  @window.add(Sample { load, capacity, excess })
}

fn Bursts.look_for_burst(edit self, load: NonNegative, capacity: NonNegative) {
  drops = @window.sharp_drops()

  // A bursty load may never cross its reports' own capacities, if those swing with it or further.
  mark = if (@is_bursty() or drops >= bursts_needed) and not @last_gap.is_in_window() {
    min(@usual_capacity.amount, @window.largest_capacity())
  } else {
    capacity
  }

  // A load that's uneven by itself may be far from the usual one, so either will do to show it.
  is_uneven = drops > 0
  other_mark = if is_uneven { capacity } else { mark }
  ratio = ratio_of(load, min(mark, other_mark))
  @trough = min(@trough, ratio_of(load, max(mark, other_mark)))
  if load <= mark { @lull_capacity = mark }

  // An overload isn't a burst if it may only be the capacity that has moved.
  has_swung = @trough < 1.0 < ratio and (ratio - @trough > least_swing or @trough < deep_lull)
  if has_swung and (is_uneven or load > @lull_capacity) {
    @trough = 1.0
    @count = min(@count + 1, bursts_needed)
    @calm = 0
    @last_gap.note_burst()
  } else if capacity == 0.0 and load > 0.0 {
    @trough = 1.0  // An outage ends the lull.
  }
}

// What the latest report counts for, before any of it is made up for. After a lasting rise in the
// capacity it's measured by the new one, or it would seem to shrink as the usual one caught up.
fn Bursts.latest_excess(self) -> F64 {
  @window.latest().excess / max(@usual_capacity.measure(@window.smallest_capacity()), 1.0)
}

pub fn Bursts.is_bursty(self) -> Bool { @count == bursts_needed }

// Carries on after an outage, whose reports it hasn't seen. There may have been a burst among them.
pub fn Bursts.resume(edit self, was_long: Bool) {
  @calm = 0
  @last_gap.note_outage(was_long)
}
