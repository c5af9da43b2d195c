// Simulated jobs, which needn't spread their work evenly over time.
import congestion { Flow }
import random

// How a job turns its rate into a load. Each of these comes to the rate on average.
pub type Habit =
  | steady
  // The rate times each of these in turn.
  | cycle(List<F64>)
  // It saves up its allowance, and writes as many whole chunks of this size as that pays for. The
  // second number is what it has saved.
  | chunks(F64, F64)
  // The rate times a fresh draw from the exponential distribution.
  | exponential
  // The rate, with an evenly drawn error of up to this fraction of it.
  | noisy(F64)

pub fn cycle_of(levels: [F64]) -> Habit {
  mean = levels.sum() / F64(levels.size)
  :cycle(levels.map(level => level / mean))
}

// All of the work is done in one report of each period.
pub fn one_in(period: Size) -> Habit {
  :cycle(List.filled_by(period, i => if i == 0 { F64(period) } else { 0.0 }))
}

pub fn chunks_of(size: F64) -> Habit { :chunks(size, 0.0) }

// Returns the load in this second.
pub fn Habit.work(edit self, rate: F64, second: Int, edit rng: random.Rng) -> F64 {
  match self {
    :steady => rate
    :cycle(multiples) => rate * multiples[second % multiples.size]
    :chunks(size, saved) => {
      written = size * ((saved + rate) / size).floor()
      self = :chunks(size, max(saved + rate - written, 0.0))
      written
    }
    :exponential => -rate * (1.0 - rng.float()).ln()
    :noisy(error) => with_noise(rate, error, edit rng)
  }
}

pub fn with_noise(amount: F64, error: F64, edit rng: random.Rng) -> F64 {
  if error == 0.0 { amount } else { amount * (1.0 + error * (2.0 * rng.float() - 1.0)) }
}

// Its resources are given by their positions.
pub data Job {
  resources: List<Int> = [0],
  habit: Habit = :steady,
  weight: F64 = 1.0,
  min_rate: F64 = 0.0,
  max_rate: F64 = 1e3,
}

pub fn job_on(
  resources: [Int],
  weight: F64 = 1.0,
  min_rate: F64 = 0.0,
  max_rate: F64 = 1e3,
) -> Job {
  Job { resources, weight, min_rate, max_rate }
}

pub fn Job.flow(self) -> Flow {
  resources = @resources.map(resource => "{resource}")
  Flow { resources, weight: @weight, min_rate: @min_rate, max_rate: @max_rate }
}
