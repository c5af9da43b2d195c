// Works out how much patience a price needs. A swing that outlasts the patience wins back the pace
// that it lost, so under a long lag the swings would go on forever. A price that keeps making long
// swings therefore learns to wait longer.
//
// A load that drifts up and down makes long swings too, and there waiting only does harm. The two
// look alike at first, so the learned patience is forgotten at the first sign of a drift.

import ./flows { NonNegative }
import ./pace { Excess, Fraction, Patience, is_balanced }

// This many long swings are let pass before any patience is learned.
const excused_swings = 6

// A load doesn't move further than the rates behind it did. So if the excess turns faster than this
// many times their largest recent move, something else turned it.
const response_limit = 1.25

// Waiting longer shrinks the swings that a lag causes, but lets a drift get further ahead. So an
// excess this many times the worst from before the learning shows that it was a mistake.
const worsening_limit = 1.5

// How much of the largest move and of the worst excess is still remembered after each turn.
const move_memory = 0.5
const excess_memory = 0.8

type SwingCount = Int where 0 <= it <= excused_swings

pub type Swings {
  last_excess: Excess = 0.0,
  last_total_rate: NonNegative = 0.0,
  // How many more reports the current swing has to last in order to be a long one.
  reports_left: Int = 0,
  long_swings: SwingCount = 0,
  // This is in the total rate from one report to the next, as a fraction of it.
  largest_move: Fraction = 0.0,
  worst_excess: Fraction = 0.0,
  learned: Patience? = none,
}

pub fn Swings.new() -> Swings { Swings {} }

// Takes in one report, and the total of the rates that the resource's flows have now. The two
// excesses are as for `Pace.observe`. Returns the patience to use, given the one in the settings.
pub fn Swings.observe(
  edit self,
  excess: Excess,
  excess_at_last_capacity: Excess,
  total_rate: NonNegative,
  patience: Patience,
) -> Patience {
  claim result >= patience

  have_rates_moved = total_rate != @last_total_rate
  if have_rates_moved {
    move = (total_rate - @last_total_rate).abs() / max(total_rate, @last_total_rate)
    @largest_move = max(@largest_move, move)
    @last_total_rate = total_rate
  }

  if is_balanced(excess) { return @patience(patience) }

  if @learned is not none and excess.abs() > worsening_limit * @worst_excess { @forget(patience) }
  if excess.sign() != @last_excess.sign() {
    @turn(excess, excess_at_last_capacity, patience)
  } else if not @is_long() {
    @reports_left -= 1
  }

  // Once the rates have sat at their bounds for a while, as on an idle resource, the excess says
  // nothing about how well the price keeps up.
  if @learned is none and (have_rates_moved or not @is_long()) {
    @worst_excess = max(@worst_excess, excess.abs())
  }

  @last_excess = excess
  @patience(patience)
}

fn Swings.patience(self, least: Patience) -> Patience { max(least, @learned else least) }

fn Swings.is_long(self) -> Bool { @reports_left < 0 }

// Ends one swing and starts the next. What's remembered of the earlier ones fades.
fn Swings.turn(edit self, excess: Excess, excess_at_last_capacity: Excess, patience: Patience) {
  claim @largest_move <= old @largest_move and @worst_excess <= old @worst_excess

  was_caused_by_rates = excess_at_last_capacity.sign() == excess.sign()
    and (excess_at_last_capacity - @last_excess).abs() <= response_limit * @largest_move
  was_long = @is_long()
  if not was_caused_by_rates {
    @forget(patience)
  } else if was_long and @long_swings < excused_swings {
    @long_swings += 1
  } else if was_long {
    @learned = @patience(patience).saturating_mul(2)
  }

  @reports_left = @patience(patience)
  @largest_move *= move_memory
  if @learned is none { @worst_excess *= excess_memory }

  // The first swings may be the end of an upset, such as starting at the maximum rates.
  if @long_swings <= excused_swings / 2 { @worst_excess = 0.0 }
}

fn Swings.forget(edit self, patience: Patience) {
  @learned = none
  @long_swings = 0
  @reports_left = min(@reports_left, patience)
}
