// Loads that come in bursts, and the steady ones that mustn't pay for the care that those need.
import congestion { Report }
import ./disk { disk_for }
import ./jobs { Job, chunks_of, cycle_of, one_in }
import ./patterns { Lag, Pattern, disk_with }
import ./world { World }

// The mean load over the 800 updates that follow the next 800.
fn settled_mean(edit disk: World) -> F64 {
  disk.run(800)
  disk.run(800)
}

test "a job that's busy in every other report is held to the capacity on average" {
  var disk = disk_for([Job { habit: one_in(2) }], lag: each(0, 4))
  expect 90.0 <= settled_mean(edit disk) <= 110.0
}

test "so is one that's busy in one report of 16" {
  var disk = disk_for([Job { habit: one_in(16) }])
  expect 90.0 <= settled_mean(edit disk) <= 110.0
}

test "so is one that saves up its allowance, and writes in large chunks" {
  var disk = disk_for([Job { habit: chunks_of(each(1024.0, 150.0, 1600.0)) }], lag: each(0, 4))
  expect 90.0 <= settled_mean(edit disk) <= 110.0
}

test "so is one whose load varies at random" {
  var disk = disk_for([Job { habit: :exponential }])
  expect 90.0 <= settled_mean(edit disk) <= 110.0
}

test "a bursty job and a steady one share the capacity by weight" {
  var disk = disk_for([Job { habit: one_in(10) }, Job { weight: 3.0 }])
  expect 90.0 <= settled_mean(edit disk) <= 110.0
  expect disk.rate(1).is_near(3.0 * disk.rate(0), 1e-9)
}

type Weight = Int where 1 <= it <= 9

type Maximum = just_over | usual | huge

test "any bursty load comes within 10% of the capacity on average, and stays there" (
  pattern: Pattern,
  lag: Lag,
  maximum: Maximum,
) {
  set_time_limit(120s)
  max_rate = match maximum {
    :just_over => 120.0
    :usual => 1e3
    :huge => 1e9
  }

  var disk = disk_with(pattern, lag, Job { max_rate })
  disk.run(800)
  for _ in 0..3 { expect 90.0 <= disk.run(800) <= 110.0 }
}

test "any bursty job shares the capacity with a steady one by weight" (
  pattern: Pattern,
  lag: Lag,
  bursty: Weight,
  steady: Weight,
) {
  set_time_limit(120s)
  var disk = disk_with(pattern, lag, Job { weight: F64(bursty) }, [Job { weight: F64(steady) }])
  expect 90.0 <= settled_mean(edit disk) <= 110.0
  expect (disk.rate(0) / F64(bursty)).is_near(disk.rate(1) / F64(steady), 1e-9)
}

test "they do the same under a limit that's above the capacity" (
  pattern: Pattern,
  lag: Lag,
  steady: Weight?,
) {
  set_time_limit(120s)
  var others = List<Job>()
  if steady is some(weight) { others.push(Job { weight: F64(weight) }) }
  var disk = disk_with(pattern, lag, Job { max_rate: 1e9 }, others)
  disk.controller.set_limit("0", each(101.0, 120.0, 400.0))
  disk.run(800)

  // A tight limit leaves no way to make up for a run of low draws, so this mean is a longer one.
  expect 90.0 <= disk.run(3200) <= 110.0
}

test "random bursts get the whole capacity under a limit that's only just above it" {
  var disk = disk_with(:random_draws(16628193962345798989), 0)
  disk.controller.set_limit("0", 101.0)
  expect disk.run(20_000).is_near(100.0, 2.0)
}

test "a bursty load follows a change in the capacity, and recovers from an outage" (
  pattern: Pattern,
  lag: Lag,
) {
  set_time_limit(120s)
  var disk = disk_with(pattern, lag)
  disk.capacities[0] = each(0.0, 10.0, 900.0)
  disk.run(400)
  disk.capacities[0] = 100.0
  expect 90.0 <= settled_mean(edit disk) <= 110.0
}

type OutageLength = Int where 1 <= it <= 200

test "any load gets its price back after an outage, and is held to the capacity on average" (
  pattern: Pattern,
  lag: Lag,
  length: OutageLength,
) {
  set_time_limit(120s)
  var disk = disk_with(pattern, lag)
  if each(false, true) { disk.controller.set_limit("0", 400.0) }
  disk.run(800)
  before = disk.price()
  disk.capacities[0] = 0.0
  disk.run(length)

  // The disk comes back in a lull, since an overloaded price can't fall.
  disk.capacities[0] = 100.0
  disk.step(wrong_load: 0.0)
  expect disk.price() <= before

  // Under a lag, the reports that still show the outage's load make a mere ripple overshoot.
  first_mean = disk.run(800)
  if lag == 0 { expect 90.0 <= first_mean <= 110.0 }
  expect 90.0 <= disk.run(800) <= 110.0
}

test "a bursty load doesn't surge after an outage, wherever in its cycle that starts and ends" {
  set_time_limit(120s)
  var disk = disk_for([Job { habit: one_in(each(2, 4)) }], lag: each(0, 4))
  disk.run(800 + each(0..4))
  disk.capacities[0] = 0.0
  disk.run(120 + each(0..4))
  disk.capacities[0] = 100.0
  disk.run(1)
  for _ in 0..100 {
    expect disk.rate().is_near(100.0, 10.0)
    disk.step()
  }
}

// These bursts go on through the outage and after it, so the load never stops being bursty.
test "a flow isn't starved after an outage by the bursts of a job whose rate is fixed" (
  pattern: Pattern,
  lag: Lag,
) {
  set_time_limit(120s)
  fixed = each(10.0, 50.0, 70.0)
  var disk = disk_with(pattern, lag, Job { min_rate: fixed, max_rate: fixed }, [Job {}])
  disk.capacities[0] = 0.0
  disk.run(400)
  disk.capacities[0] = 100.0
  expect 90.0 <= settled_mean(edit disk) <= 110.0
}

test "nor by bursts that take most of the capacity, and only just go over it" {
  habit = cycle_of(List.filled_by(16, i => if i < 5 { 101.0 } else { 79.0 }))
  var disk = disk_for([Job { habit, min_rate: 86.0, max_rate: 86.0 }, Job {}], lag: each(0, 4))
  disk.capacities[0] = 0.0
  disk.run(400)
  disk.capacities[0] = 100.0
  expect 90.0 <= settled_mean(edit disk) <= 110.0
}

test "a resource that goes idle after any bursts becomes free" (pattern: Pattern, lag: Lag) {
  set_time_limit(120s)
  var disk = disk_with(pattern, lag)
  disk.run(800)
  disk.jobs[0].habit = :cycle([0.0])
  disk.run(100)
  expect disk.price() == 0.0
}

test "a bursty job's rate holds still once it has settled" {
  var disk = disk_for([Job { habit: one_in(each(2, 7, 16)) }], lag: each(0, 4))
  disk.run(800)
  for _ in 0..100 {
    disk.step()
    expect disk.rate().is_near(100.0, 0.1)
  }
}

test "one wrong report cuts a bursty job's rate by a third at most, and a wild one barely does" {
  (wrong_load, least) = each((500.0, 66.7), (2400.0, 66.7), (1e6, 95.0))
  var disk = disk_for([Job { habit: one_in(each(2, 16)) }], each(0, 4), gain: each(0.5, 1.0))
  disk.run(800 + each(0, 1, 8, 15))
  disk.step(wrong_load)
  (lowest, wait) = lowest_rate_and_wait(edit disk)
  expect lowest >= least and wait <= 150
}

test "reports that are stale, late or repeated count for nothing among bursts" {
  var disk = disk_for([Job { habit: one_in(4) }])
  var twin = copy disk
  load = each(0.0, 400.0)
  for _ in 0..200 {
    disk.step()
    twin.step()

    // The last of these is new, but is stale by the time of the update.
    for age in [0s, 1s, -1s] {
      disk.controller.report("0", Report { load, capacity: 100.0, measured_at: disk.now - age })
    }

    disk.now += 10s
    disk.controller.update(disk.now)
    expect disk.price() == twin.price()
  }

  expect disk.rate() < 200.0
}

// The lowest rate in the next 800 updates, and how many of them pass before it's within 5% of 100
// for good.
fn lowest_rate_and_wait(edit disk: World) -> (F64, Int) {
  var lowest = disk.rate(), wait = 0
  for count in 1..=800 {
    if not disk.rate().is_near(100.0, 5.0) { wait = count }
    disk.step()
    lowest = min(lowest, disk.rate())
  }

  (lowest, wait)
}

test "a steady load settles promptly" {
  (lag, limit) = each((0, 20), (4, 45), (8, 140))
  var disk = disk_for([Job {}], lag)
  (_, wait) = lowest_rate_and_wait(edit disk)
  expect wait <= limit
}

test "a steady load recovers promptly from an outage" {
  var disk = disk_for([Job {}])
  disk.run(100)
  disk.capacities[0] = 0.0
  disk.run(120)
  disk.capacities[0] = 100.0
  (_, wait) = lowest_rate_and_wait(edit disk)
  expect wait <= 1
}

test "one wild report cuts a steady rate by a third at most, and not for long" {
  var disk = disk_for([Job {}])
  disk.run(300)
  disk.step(wrong_load: 1e6)
  (lowest, wait) = lowest_rate_and_wait(edit disk)
  expect lowest >= 66.0 and wait <= 12
}
