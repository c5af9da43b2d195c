// How fast a price moves, as a multiple of the gain. When reports lag behind the rates, a price
// overshoots, comes back and overshoots again. Each overshoot halves its pace, until the swings die
// away. When most of a load doesn't respond to the price, the excess barely shrinks, and the pace
// picks up instead.

// The range of the pace. A damped price never stops altogether, and a stalled one is fast enough at
// the top when only 1% of its load responds.
pub const slowest = 1e-6
const fastest = 256.0

// The whole gain suits a lag that needs no more patience than this.
const patience_for_whole_gain = 16

// A price is making too little headway if each excess is more than this fraction of the last.
const stall_ratio = 0.9

// The pace grows by this fraction, divided by the patience, with each report. That's gentle, so
// that a swing which outlasts the patience a little doesn't undo a whole halving.
const growth_per_patience = 1.5

// An excess this many times any recent one is news, and not another swing or more noise.
const shock_ratio = 3.0

// How much of a past excess is forgotten with each report, at a full pace of 1. A slower price
// makes longer swings, and has to remember the last one in order not to take the next for a shock.
const forgetting = 0.05

pub type Patience = Int where it >= 1
pub type Excess = F64 where -1.0 <= it <= 1.0
pub type Fraction = F64 where 0.0 <= it <= 1.0

// An excess this small is rounding error, so its turns aren't swings.
pub fn is_balanced(excess: Excess) -> Bool { excess.abs() <= 1e-9 }

pub type Pace {
  pub readonly factor: F64,
  // The pace of a price that's neither damped nor stalled.
  pub readonly full: F64,
  last_excess: Excess = 0.0,
  recent_peak: Fraction = 0.0,
  // How many more reports have to point the same way before the pace picks up.
  wait: Int = 0,
}
  claim slowest <= @factor <= fastest
  claim slowest <= @full <= 1.0

// The patience in the settings says how long the lag is. A price keeps moving for that long before
// it sees any effect, so unless it's slower in proportion, any small excess starts a wide swing.
pub fn Pace.new(patience: Patience) -> Pace {
  full = (F64(patience_for_whole_gain) / F64(patience)).clamp(slowest, 1.0)
  Pace { factor: full, full }
}

// Takes in one report. The second excess is what its load would have been against the capacity in
// the report before, which tells a price that overshot from a capacity that moved.
pub fn Pace.observe(
  edit self,
  excess: Excess,
  excess_at_last_capacity: Excess,
  patience: Patience,
) {
  is_shock = excess.abs() > shock_ratio * @recent_peak
  @recent_peak = max(excess.abs(), (1.0 - forgetting * @full) * @recent_peak)
  if is_balanced(excess) { return }

  if is_shock {
    @factor = @full
    @wait = patience
  } else if excess.sign() != @last_excess.sign() {
    has_overshot = excess_at_last_capacity.sign() == excess.sign()
    @factor = min(@factor, @full)  // Extra speed is only for the direction that needed it.
    if has_overshot { @factor = max(@factor / 2.0, floor_for(patience)) }
    @wait = patience
  } else if @wait > 0 {
    @wait = min(@wait, patience) - 1  // The patience may have dropped since the wait began.
  } else if @factor < @full or excess.abs() > stall_ratio * @last_excess.abs() {
    // The longer the lag, the longer it takes to find out that the pace has grown too much.
    @factor = min(@factor * (1.0 + growth_per_patience / F64(patience)), fastest)
  }

  @last_excess = excess
}

// Takes in spare capacity that won't move the price. It only keeps the overloads on either side of
// it from passing for a steady one.
pub fn Pace.overlook(edit self, patience: Patience) {
  if @wait < patience { @wait += 1 }
}

// How far overshoots can bring the pace down. The longer the lag, the slower a price has to move in
// order not to swing. Noise brings it all the way down, so this is no lower than the lag needs.
fn floor_for(patience: Patience) -> F64 {
  claim slowest <= result <= 1.0

  max(1.0 / F64(max(patience, 64)), slowest)
}
