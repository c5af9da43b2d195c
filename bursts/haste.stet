// Speeds up the fall of a bursty load's price while its spare capacity keeps building up.

import ./gaps { Gap }
import ./window { Net, Ratio, Sample }

// A price that isn't put back after an outage is many powers of ten too high, and bursts that no
// price can slow would keep it creeping down. So it speeds up once its net spare capacity has come
// to this many reports' worth. A net overload takes twice its size off that, so random lulls seldom
// add up to it.
const usual_slack = 32.0
const most_slack = 64.0
const overload_weight = 2.0

// At the full haste, the lulls that follow a gap would flood the resource.
const most_haste_after_gap = 8.0

// How many times as fast as usual a bursty load's price moves.
pub type Haste = F64 where 1.0 <= it <= most_slack - usual_slack

type Amount = F64 where 0.0 <= it <= most_slack

// The net spare capacity that has built up while the load has been bursty, in reports' worth.
pub type Slack { amount: Amount = 0.0 }

pub fn Slack.new() -> Slack { Slack {} }

// Takes in one report's net excess and capacity, both as multiples of the usual capacity.
pub fn Slack.add(edit self, net: Net, capacity: Ratio) {
  // A capacity that has just risen still only has one report's worth to spare.
  spent = if net > 0.0 { overload_weight * net } else { net / max(capacity, 1.0) }
  prove not spent.is_nan()
  @amount = (@amount - spent).clamp(0.0, most_slack)
}

// An overload has no haste, so that it can't cut the rates too far.
pub fn Slack.haste(self, sample: Sample, last_gap: Gap) -> Haste {
  claim if @amount <= usual_slack { result == 1.0 }

  if sample.is_overload() { return 1.0 }
  haste = max(@amount - usual_slack, 1.0)
  if last_gap.is_recent() { min(haste, most_haste_after_gap) } else { haste }
}
