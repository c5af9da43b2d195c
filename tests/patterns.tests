// Generated loads for the simulated disk.
import random
import ./disk { disk_for }
import ./jobs { Job, cycle_of }
import ./world { World }

pub type Lag = Int where 0 <= it <= 4
pub type Period = Int where 1 <= it <= 16
pub type Percent = Int where 0 <= it <= 100

// The kinds of load that are to be judged by their average.
pub type Pattern =
  // The period, how much of it is busy, and the load in the rest as a percentage of the busy one.
  | on_and_off(Period, Period, Percent)
  // Each report of the period has a load of its own, which the seed decides.
  | ragged(Period, u64)
  | random_draws(u64)

// The job is given the pattern's habit.
pub fn disk_with(pattern: Pattern, lag: Lag, job: Job = Job {}, others: [Job] = []) -> World {
  var rng = random.new(1)
  habit = match pattern {
    :on_and_off(period, busy, rest) =>
      cycle_of(List.filled_by(period, i => if i < busy { 100.0 } else { F64(rest) }))
    :ragged(period, seed) => {
      rng = random.new(seed)
      cycle_of(List.filled_by(period, _ => (1.0 - rng.float()).powi(4)))
    }
    :random_draws(seed) => {
      rng = random.new(seed)
      :exponential
    }
  }

  var jobs: List<Job> = [Job { ..job, habit }]
  jobs.extend(others)
  World { ..disk_for(jobs, lag), rng }
}
