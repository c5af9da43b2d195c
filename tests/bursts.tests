// Loads that come in bursts, and the steady ones that mustn't pay for the care that those need.
import congestion { Report }
import ./disk { disk_for, lowest_rate_and_wait, settled_mean }
import ./jobs { Job, chunks_of, one_in }
import ./patterns { Lag, Pattern, disk_with }

test "a job that's busy in every other report is held to the capacity on average" {
  var disk = disk_for([Job { habit: one_in(2) }], lag: each(0, 4))
  expect 90.0 <= settled_mean(edit disk) <= 110.0
}

test "so is one that's busy in one report of 16" {
  var disk = disk_for([Job { habit: one_in(16) }])
  expect 90.0 <= settled_mean(edit disk) <= 110.0
}

test "so is one that saves up its allowance, and writes in large chunks" {
  var disk = disk_for([Job { habit: chunks_of(each(1024.0, 150.0, 1600.0)) }], lag: each(0, 4))
  expect 90.0 <= settled_mean(edit disk) <= 110.0
}

test "so is one whose load varies at random" {
  var disk = disk_for([Job { habit: :exponential }])
  expect 90.0 <= settled_mean(edit disk) <= 110.0
}

test "a bursty job and a steady one share the capacity by weight" {
  var disk = disk_for([Job { habit: one_in(10) }, Job { weight: 3.0 }])
  expect 90.0 <= settled_mean(edit disk) <= 110.0
  expect disk.rate(1).is_near(3.0 * disk.rate(0), 1e-9)
}

type Weight = Int where 1 <= it <= 9

type Maximum = just_over | usual | huge

test "any bursty load comes within 10% of the capacity on average, and stays there" (
  pattern: Pattern,
  lag: Lag,
  maximum: Maximum,
) {
  set_time_limit(120s)
  max_rate = match maximum {
    :just_over => 120.0
    :usual => 1e3
    :huge => 1e9
  }

  var disk = disk_with(pattern, lag, Job { max_rate })
  disk.run(800)
  for _ in 0..3 { expect 90.0 <= disk.run(800) <= 110.0 }
}

test "any bursty job shares the capacity with a steady one by weight" (
  pattern: Pattern,
  lag: Lag,
  bursty: Weight,
  steady: Weight,
) {
  set_time_limit(120s)
  var disk = disk_with(pattern, lag, Job { weight: F64(bursty) }, [Job { weight: F64(steady) }])
  expect 90.0 <= settled_mean(edit disk) <= 110.0
  expect (disk.rate(0) / F64(bursty)).is_near(disk.rate(1) / F64(steady), 1e-9)
}

test "they do the same under a limit that's above the capacity" (
  pattern: Pattern,
  lag: Lag,
  steady: Weight?,
) {
  set_time_limit(120s)
  var others = List<Job>()
  if steady is some(weight) { others.push(Job { weight: F64(weight) }) }
  var disk = disk_with(pattern, lag, Job { max_rate: 1e9 }, others)
  disk.controller.set_limit("0", each(101.0, 120.0, 400.0))
  disk.run(800)

  // A tight limit leaves no way to make up for a run of low draws, so this mean is a longer one.
  expect 90.0 <= disk.run(3200) <= 110.0
}

test "random bursts get the whole capacity under a limit that's only just above it" {
  var disk = disk_with(:random_draws(16628193962345798989), 0)
  disk.controller.set_limit("0", 101.0)
  expect disk.run(20_000).is_near(100.0, 2.0)
}

test "a resource that goes idle after any bursts becomes free" (pattern: Pattern, lag: Lag) {
  set_time_limit(120s)
  var disk = disk_with(pattern, lag)
  disk.run(800)
  disk.jobs[0].habit = :cycle([0.0])
  disk.run(100)
  expect disk.price() == 0.0
}

test "a bursty job's rate holds still once it has settled" {
  var disk = disk_for([Job { habit: one_in(each(2, 7, 16)) }], lag: each(0, 4))
  disk.run(800)
  for _ in 0..100 {
    disk.step()
    expect disk.rate().is_near(100.0, 0.1)
  }
}

test "one wrong report cuts a bursty job's rate by a third at most, and a wild one barely does" {
  (wrong_load, least) = each((500.0, 66.7), (2400.0, 66.7), (1e6, 95.0))
  var disk = disk_for([Job { habit: one_in(each(2, 16)) }], each(0, 4), gain: each(0.5, 1.0))
  disk.run(800 + each(0, 1, 8, 15))
  disk.step(wrong_load)
  (lowest, wait) = lowest_rate_and_wait(edit disk)
  expect lowest >= least and wait <= 150
}

test "reports that are stale, late or repeated count for nothing among bursts" {
  var disk = disk_for([Job { habit: one_in(4) }])
  var twin = copy disk
  load = each(0.0, 400.0)
  for _ in 0..200 {
    disk.step()
    twin.step()

    // The last of these is new, but is stale by the time of the update.
    for age in [0s, 1s, -1s] {
      disk.controller.report("0", Report { load, capacity: 100.0, measured_at: disk.now - age })
    }

    disk.now += 10s
    disk.controller.update(disk.now)
    expect disk.price() == twin.price()
  }

  expect disk.rate() < 200.0
}

test "a steady load settles promptly" {
  (lag, limit) = each((0, 20), (4, 45), (8, 140))
  var disk = disk_for([Job {}], lag)
  (_, wait) = lowest_rate_and_wait(edit disk)
  expect wait <= limit
}

test "one wild report cuts a steady rate by a third at most, and not for long" {
  var disk = disk_for([Job {}])
  disk.run(300)
  disk.step(wrong_load: 1e6)
  (lowest, wait) = lowest_rate_and_wait(edit disk)
  expect lowest >= 66.0 and wait <= 12
}
