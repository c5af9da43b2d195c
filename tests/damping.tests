// Systems whose prices would never stop swinging if they weren't damped.
import congestion { Settings }
import ./world { World, flow, usual }

fn shared_disk(settings: Settings = usual) -> World {
  World.new([100.0], [flow([0]), flow([0], 3.0)], settings)
}

test "rates settle though the reports lag" {
  var world = shared_disk(Settings { ..usual, gain: each(0.5, 1.0) })
  world.lag = each(1..9)
  world.run(30 * (world.lag + 1))
  expect world.stays_at([25.0, 75.0])
}

test "with more patience, they settle under a very long lag" {
  lag = each(10, 20, 40)
  var world = shared_disk(Settings { ..usual, patience: 4 * lag })
  world.lag = lag
  world.run(40 * lag)
  expect world.stays_at([25.0, 75.0], updates: 20 * lag)
}

// At 1/64 of these gains, a price would still be too fast for these lags.
test "enough patience lets a price slow down as far as its lag needs" {
  set_time_limit(120s)
  (lag, gain) = each((100, 1.0), (200, 0.5), (1000, 1.0))
  var world = shared_disk(Settings { ..usual, gain, patience: 4 * lag })
  world.lag = lag
  world.run(30 * lag)
  expect world.stays_at([25.0, 75.0], updates: 20 * lag)
}

test "noisy reports barely shake the rates, but a real drop in capacity is met at once" {
  var world = shared_disk()
  world.noise = 0.1
  world.run(500)
  expect world.stays_at([25.0, 75.0], 0.03)

  world.capacities = [40.0]
  world.run(8)
  expect world.stays_at([10.0, 30.0], 0.1)
}

test "a damped price follows a small change that lasts" {
  var world = shared_disk()
  world.noise = 0.1
  world.run(500)
  world.capacities = [85.0]
  world.run(60)
  expect world.stays_at([21.25, 63.75], 0.05)
}

test "a capacity that keeps switching isn't mistaken for an oscillation" {
  var world = shared_disk()
  world.run(30)
  for turn in 0..40 {
    capacity = if turn % 2 == 0 { 40.0 } else { 100.0 }
    world.capacities = [capacity]
    world.run(10)
    expect world.rates()[0].is_near(capacity / 4.0, 0.01 * capacity / 4.0)
  }
}
