// Systems whose prices would never stop swinging if they weren't damped.
import congestion { Report, Settings }
import math { tau }
import ./jobs { job_on }
import ./world { World, usual }

fn shared_disk(settings: Settings = usual) -> World {
  World.new([100.0], [job_on([0]), job_on([0], 3.0)], settings)
}

test "rates settle though the reports lag" {
  var world = shared_disk(Settings { ..usual, gain: each(0.5, 1.0) })
  world.lag = each(1..9)
  world.run(30 * (world.lag + 1))
  expect world.stays_at([25.0, 75.0])
}

test "with more patience, they settle under a very long lag" {
  lag = each(10, 20, 40)
  var world = shared_disk(Settings { ..usual, patience: 4 * lag })
  world.lag = lag
  world.run(40 * lag)
  expect world.stays_at([25.0, 75.0], updates: 20 * lag)
}

// At 1/64 of these gains, a price would still be too fast for these lags.
test "enough patience lets a price slow down as far as its lag needs" {
  set_time_limit(120s)
  (lag, gain) = each((100, 1.0), (200, 0.5), (1000, 1.0))
  var world = shared_disk(Settings { ..usual, gain, patience: 4 * lag })
  world.lag = lag
  world.run(30 * lag)
  expect world.stays_at([25.0, 75.0], updates: 20 * lag)
}

test "rates settle and stay settled, though the lag is far beyond what the patience suits" {
  set_time_limit(120s)
  lag = each(10, 12, 40, 200)
  var world = shared_disk(Settings { ..usual, gain: each(0.1, 0.5, 1.0) })
  world.lag = lag
  world.run(50 * lag)
  expect world.stays_at([25.0, 75.0], updates: 200 * lag)
}

test "a price still learns to wait after its flows have had the largest rates that there are" {
  var world = shared_disk()
  for name in ["0", "1"] {
    world.controller.set_flow(name, job_on([0], max_rate: F64.max_value()).flow())
  }

  world.controller.report("0", Report { load: 0.0, capacity: 100.0, measured_at: world.now })
  world.controller.update(world.now)

  for at, job in world.jobs { world.controller.set_flow("{at}", job.flow()) }
  world.lag = 12
  world.run(1000)
  expect world.stays_at([25.0, 75.0], updates: 1000)
}

test "they settle under a long lag when most of the load doesn't respond" {
  set_time_limit(120s)
  (lag, patience) = each((16, 16), (100, 16), (100, 400))
  var world = shared_disk(Settings { ..usual, gain: 1.0, patience })
  world.foreground = each(100.0, 1000.0)
  world.capacities = [world.foreground + 100.0]
  world.lag = lag
  world.run(120 * lag)
  expect world.stays_at([25.0, 75.0], updates: 200 * lag)
}

// A price has to cross a wide range in which the flow stays at its maximum. That makes a long
// swing, even with a patience that suits the lag.
test "a flow whose maximum is just over the capacity settles" {
  (lag, patience) = each((6, 16), (10, 40), (40, 160))
  capacity = each(96.5, 99.4)
  var world = World.new([capacity], [job_on([0], max_rate: 100.0)], Settings { ..usual, patience })
  world.lag = lag
  world.run(500 * lag)
  expect world.stays_at([capacity], 0.001, updates: 200 * lag)
}

test "under a long lag, a 2% drop in capacity barely moves the rates" {
  var world = shared_disk(Settings { ..usual, patience: 160 })
  world.lag = 40
  world.run(2000)
  world.capacities = [98.0]
  expect world.stays_at([24.5, 73.5], 0.03, updates: 2000)
}

test "rates settle when the jobs only look them up now and then" {
  var world = shared_disk(Settings { ..usual, patience: 4 * (40 + 30) })
  world.lag = 40
  world.poll_period = 30
  world.run(5000)
  expect world.stays_at([25.0, 75.0], updates: 5000)
}

type Lag = Int where 0 <= it <= 100
type PollPeriod = Int where 1 <= it <= 40
type Percent = Int where 1 <= it <= 5
type Upset = capacity_drops | capacity_grows | load_arrives | load_blips

// The patience is as the README advises. The flows can use up to twice the capacity.
fn settled_disk(lag: Lag, poll_period: PollPeriod) -> World {
  jobs = [job_on([0], max_rate: 50.0), job_on([0], 3.0, max_rate: 150.0)]
  patience = max(usual.patience, 4 * (lag + poll_period))
  var world = World.new([100.0], jobs, Settings { ..usual, patience })
  world.lag = lag
  world.poll_period = poll_period
  world.run(20 * patience)
  world
}

test "with a patience to suit the lag, a small upset only makes a small swing, which dies away" (
  lag: Lag,
  poll_period: PollPeriod,
  upset: Upset,
  percent: Percent,
) {
  set_time_limit(120s)
  var world = settled_disk(lag, poll_period)
  size = F64(percent)
  span = 50 * (lag + poll_period)
  match upset {
    :capacity_drops => world.capacities[0] -= size
    :capacity_grows => world.capacities[0] += size
    :load_arrives => world.foreground = size
    :load_blips => {
      world.foreground = size
      world.run(poll_period)
      world.foreground = 0.0
    }
  }

  room = world.capacities[0] - world.foreground
  fair = [room / 4.0, 3.0 * room / 4.0]
  expect world.stays_at(fair, 3.0 * size / 100.0, updates: span)
  expect world.stays_at(fair, 0.001, updates: span)
}

// The price speeds up while it crosses the range in which the flows stay at their maximums, so it
// overshoots by up to a third, even with little lag.
test "a slight overload after an idle time makes no wider a swing under a long lag" (
  lag: Lag,
  poll_period: PollPeriod,
  percent: Percent,
) {
  set_time_limit(120s)
  var world = settled_disk(lag, poll_period)
  span = 100 * (lag + poll_period)
  world.capacities = [400.0]
  world.run(span)

  capacity = 200.0 - 2.0 * F64(percent)
  world.capacities = [capacity]
  fair = [capacity / 4.0, 3.0 * capacity / 4.0]
  expect world.stays_at(fair, 0.4, updates: span)
  expect world.stays_at(fair, 0.001, updates: span)
}

// Takes the foreground load smoothly up to a peak and back to zero, and returns the furthest that
// the flows got from using just the room that it left them.
fn worst_error_in_drift(edit world: World, peak: F64, period: Int) -> F64 {
  most = world.jobs.sum(job => job.max_rate)
  var worst = 0.0
  for count in 0..period {
    world.foreground = peak * (1.0 - (tau * F64(count) / F64(period)).cos()) / 2.0
    world.run(1)
    room = min(world.capacities[0] - world.foreground, most)
    worst = max(worst, (world.rates().sum() - room).abs())
  }

  worst
}

// With no learning at all, the error is 3.2. Trying more patience on a drift can double that for a
// while, and patience that a real lag taught takes a few turns of the drift to forget.
test "a price that has learned to wait follows a drifting load again once the lag is gone" {
  var world = shared_disk()
  (lag, turns_to_forget) = each((0, 0), (40, 4))
  world.lag = lag
  world.run(2000)

  world.lag = 0
  for _ in 0..turns_to_forget { _ = worst_error_in_drift(edit world, 60.0, 500) }
  for _ in 0..40 { expect worst_error_in_drift(edit world, 60.0, 500) <= 7.0 }
}

test "a slow drift doesn't get further and further ahead of the price" {
  set_time_limit(120s)
  (peak, period) = each((50.0, 2000), (90.0, 2000), (70.0, 10_000))

  // With the lower maximum the resource is idle for part of each turn, and is slow to wake up.
  (max_rate, limit) = each((40.0, 10.0), (200.0, 4.0))
  var world =
    World.new([100.0], [job_on([0], max_rate: 30.0), job_on([0], 3.0, max_rate: max_rate)])
  world.lag = each(0, 3)
  world.run(100)
  for _ in 0..30 {
    expect worst_error_in_drift(edit world, peak, period) <= limit
  }
}

test "noisy reports barely shake the rates, but a real drop in capacity is met at once" {
  var world = shared_disk()
  world.noise = 0.1
  world.run(500)
  expect world.stays_at([25.0, 75.0], 0.03)

  world.capacities = [40.0]
  world.run(8)
  expect world.stays_at([10.0, 30.0], 0.1)
}

// Noise makes turns that the rates didn't cause, so a price can't count on the patience it learns.
test "with a patience to suit the lag, noisy reports don't bring the swings back" {
  set_time_limit(120s)
  lag = each(12, 40, 200)
  var world = shared_disk(Settings { ..usual, patience: 4 * lag })
  world.lag = lag
  world.noise = each(0.001, 0.1)
  world.run(100 * lag)
  expect world.stays_at([25.0, 75.0], 0.03, updates: 500 * lag)
}

test "a damped price follows a small change that lasts" {
  var world = shared_disk()
  world.noise = 0.1
  world.run(500)
  world.capacities = [85.0]
  world.run(60)
  expect world.stays_at([21.25, 63.75], 0.05)
}

test "a capacity that keeps switching isn't mistaken for an oscillation" {
  var world = shared_disk()
  world.run(30)
  for turn in 0..40 {
    capacity = if turn % 2 == 0 { 40.0 } else { 100.0 }
    world.capacities = [capacity]
    world.run(10)
    expect world.rates()[0].is_near(capacity / 4.0, 0.01 * capacity / 4.0)
  }
}
