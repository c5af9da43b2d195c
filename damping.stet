// How far a report moves a price, given the reports that came before it.

import ./bursts { Bursts }
import ./bursts/haste { Haste }
import ./bursts/window { Net }
import ./flows { NonNegative }
import ./pace { Excess, Fraction, Pace, Patience, slowest }
import ./readings { Reading }
import ./ripples { Ripples }
import ./steps { Step, max_step }
import ./swings { Swings }
import ./tuning { Gain, Tuning }

// A bursty load's net excess can be many times the capacity, and takes a cycle to show. So it moves
// a price at this fraction of the gain, and at no more than this fraction of the default gain.
const bursty_pace = 1.0 / 32.0
const largest_bursty_gain = 0.5

// A report, and what else it takes to make sense of it.
pub data Observation {
  reading: Reading,
  // The capacity in the report before, or in this one if it's the first.
  last_capacity: NonNegative,
  // The sum of the rates of the resource's flows.
  total_rate: NonNegative,
  // Whether any spare capacity is kept for a flow that an outage elsewhere has stopped.
  is_room_kept: Bool,
}

pub type Damping {
  pace: Pace,
  swings: Swings = Swings.new(),
  bursts: Bursts = Bursts.new(),
  ripples: Ripples = Ripples.new(),
}

pub fn Damping.new(patience: Patience) -> Damping { Damping { pace: Pace.new(patience) } }

pub fn Damping.is_bursty(self) -> Bool { @bursts.is_bursty() }

// What an outage has left for the damping to allow for.
pub type Aftereffect = slight | hidden_burst | high_price

// Carries on after an outage, whose reports it hasn't seen.
pub fn Damping.resume(edit self, aftereffect: Aftereffect) {
  @bursts.resume(was_long: aftereffect is :hidden_burst)

  // The price explains the room that a bursty load is about to show, and to hurry through that
  // would overshoot.
  if aftereffect is :high_price and @is_bursty() { @ripples = Ripples.new() }
}

// Takes in one report, and returns its step.
pub fn Damping.observe(edit self, observation: Observation, tuning: Tuning) -> Step {
  claim never panics
  claim terminates
  claim if tuning.gain >= 0.001 and observation.reading.excess().abs() >= 0.0005 {
    result >= 1e-13
      or (observation.is_room_kept and observation.reading.load < observation.reading.capacity)
  }

  Observation { reading, last_capacity, total_rate, is_room_kept } = observation

  // This says nothing about the load that will come back, so the price mustn't gather speed by it.
  if is_room_kept and reading.load < reading.capacity {
    @pace.overlook(tuning.patience)
    @bursts.overlook(reading.load, reading.capacity)
    return 0.0
  }

  excess = reading.excess()
  excess_at_last_capacity = Reading { ..reading, capacity: last_capacity }.excess()
  patience = @swings.observe(excess, excess_at_last_capacity, total_rate, tuning.patience)
  @pace.observe(excess, excess_at_last_capacity, patience)
  verdict = @bursts.observe(reading.load, reading.capacity)
  damped = if verdict.net is some(net) {
    // However much is made up for, a price never slows below its slowest pace.
    least = step_for(tuning.gain, slowest, excess)
    max(bursty_step(tuning.gain, @pace.full, verdict.haste, net), least)
  } else {
    step_for(tuning.gain, @pace.factor, excess)
  }

  fall = @ripples.observe(verdict.excess, excess_at_last_capacity, patience)
  hurried = tuning.gain * fall
  if hurried > damped { min(hurried, max_step) } else { damped }
}

// How far to move a price, as a fraction of its scale.
fn step_for(gain: Gain, factor: F64, excess: Excess) -> Step {
  proved require 1e-6 <= factor <= 256.0

  claim if gain >= 0.001 and excess.abs() >= 0.0005 { result >= 1e-13 }

  min(gain * factor * excess.abs(), max_step)
}

fn bursty_step(gain: Gain, full_pace: Fraction, haste: Haste, net: Net) -> Step {
  claim if net == 0.0 { result == 0.0 }

  min(min(gain * full_pace, largest_bursty_gain) * bursty_pace * haste * net.abs(), max_step)
}
