// Judges a bursty load by its average. One report's excess can't do that, since it counts an idle
// report for as much as the worst overload. So once a load keeps bursting, each report counts in
// full, less whatever the reports just before it make up for. A price then holds still through a
// cycle that fits the capacity, and only moves by what's left over.
//
// That's only safe if the price moves slowly, so a steady load is left to the pace.
//
// Each of the pieces has a module in bursts/, and this one takes a report through them in turn.

import ./bursts/gaps { Gap }
import ./bursts/haste { Haste, Slack }
import ./bursts/lulls { Lull }
import ./bursts/outliers { is_change_of_level, is_wild }
import ./bursts/spells { Spell, bursts_needed }
import ./bursts/usual_capacity { UsualCapacity }
import ./bursts/window { Net, Sample, Window }
import ./flows { NonNegative }

pub type Bursts {
  window: Window = Window.new(),
  usual_capacity: UsualCapacity = UsualCapacity.new(),
  lull: Lull = Lull.new(),
  spell: Spell = Spell.new(),
  slack: Slack = Slack.new(),
  last_gap: Gap = Gap.long_ago(),
}

pub fn Bursts.new() -> Bursts { Bursts {} }

// What one report comes to, given those before it.
pub data Verdict {
  // What it counts for before any of it is made up for, as a multiple of the capacity.
  excess: F64,
  // What's left of that. It's none unless the load is bursty.
  net: Net? = none,
  haste: Haste = 1.0,
}

pub fn Bursts.observe(edit self, load: NonNegative, capacity: NonNegative) -> Verdict {
  if not @last_gap.is_in_window() and is_change_of_level(load, capacity, @window) { @spell.end() }
  @spell.note_report()
  @remember(load, capacity)
  @look_for_burst()
  is_excused = load < capacity and @last_gap.excuses_lulls()
  @last_gap.recede()

  excess = @latest_excess()
  if not @is_bursty() {
    @slack = Slack.new()
    return Verdict { excess }
  }

  net = if is_excused { 0.0 } else { @window.net() }
  @slack.add(net, @usual_capacity.measure(capacity))
  Verdict { excess, net, haste: @slack.haste(@window.latest(), @last_gap) }
}

// Takes in spare capacity that's kept for a stopped flow. It can make up for a bursty load's next
// burst, but it doesn't start a bursty spell, end one, or bring haste.
pub fn Bursts.overlook(edit self, load: NonNegative, capacity: NonNegative) {
  if not @is_bursty() { return }
  @last_gap.note_missing_load()
  @remember(load, capacity)
  @look_for_burst()
}

pub fn Bursts.is_bursty(self) -> Bool { @spell.is_bursty() }

// Carries on after an outage, whose reports it hasn't seen. There may have been a burst among them.
pub fn Bursts.resume(edit self, was_long: Bool) {
  @spell.prolong()
  @last_gap.note_outage(was_long)
}

fn Bursts.remember(edit self, load: NonNegative, capacity: NonNegative) {
  @usual_capacity.follow(capacity, @window)
  var excess: Net = @usual_capacity.measure(load) - @usual_capacity.measure(capacity)
  if is_wild(load, capacity, @window, @usual_capacity, may_lack_bursts: @last_gap.is_in_window()) {
    excess = excess.clamp(-1.0, 1.0)
  }

  @window.add(Sample { load, capacity, excess })
}

fn Bursts.look_for_burst(edit self) {
  drops = @window.sharp_drops()
  if @lull.observe(@window.latest(), @baseline(drops), is_uneven: drops > 0) is :burst {
    @spell.note_burst()
    @last_gap.note_burst()
  }
}

// The capacity that the latest load is judged by. It's the report's own, unless the load is bursty
// or keeps dropping. Such a load may never cross its own capacities, if those swing with it.
fn Bursts.baseline(self, sharp_drops: Int) -> NonNegative {
  if (@is_bursty() or sharp_drops >= bursts_needed) and not @last_gap.is_in_window() {
    min(@usual_capacity.amount, @window.largest_capacity())
  } else {
    @window.latest().capacity
  }
}

// What the latest report counts for, before any of it is made up for. After a lasting rise in the
// capacity it's measured by the new one, or it would seem to shrink as the usual one caught up.
fn Bursts.latest_excess(self) -> F64 {
  @window.latest().excess / max(@usual_capacity.measure(@window.smallest_capacity()), 1.0)
}
