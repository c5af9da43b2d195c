// Spots a burst, which is an overload that follows a lull.

import ../flows { NonNegative }
import ./window { Ratio, Sample, ratio_of }

// A burst's ratio has to be this far above the lull's, unless the lull is a deep one. Anything less
// is noise, whose plain excesses do average out.
const least_swing = 0.25
const deep_lull = 0.875

pub type Finding = burst | no_burst

pub type Lull {
  // The lowest ratio since the last burst, or 1 if there hasn't been a lull.
  trough: Ratio = 1.0,
  // The last baseline that a load fitted under.
  baseline: NonNegative = 0.0,
}

pub fn Lull.new() -> Lull { Lull {} }

// Takes in one report. The baseline is the capacity to judge it by, and a load is uneven if it has
// lately dropped further than a price could have cut it.
pub fn Lull.observe(edit self, sample: Sample, baseline: NonNegative, is_uneven: Bool) -> Finding {
  (lowest, highest) = ratio_range(sample, baseline, is_uneven)
  @trough = min(@trough, lowest)
  if sample.load <= baseline { @baseline = baseline }

  // If an even load would have fitted during the lull, it may only be the capacity that has moved.
  has_load_moved = is_uneven or sample.load > @baseline
  is_burst = has_load_moved and is_wide_swing(@trough, highest)

  // An outage ends the lull too.
  if is_burst or (sample.capacity == 0.0 and sample.load > 0.0) { @trough = 1.0 }
  if is_burst { :burst } else { :no_burst }
}

// The lowest and the highest ratio that the report can be taken for. An uneven load may be far from
// the baseline, so its report's own capacity will also do to show a lull or an overload.
fn ratio_range(sample: Sample, baseline: NonNegative, is_uneven: Bool) -> (Ratio, Ratio) {
  ratio = ratio_of(sample.load, baseline)
  if not is_uneven { return (ratio, ratio) }
  as_reported = ratio_of(sample.load, sample.capacity)
  (min(ratio, as_reported), max(ratio, as_reported))
}

fn is_wide_swing(trough: Ratio, peak: Ratio) -> Bool {
  trough < 1.0 < peak and (peak - trough > least_swing or trough < deep_lull)
}
