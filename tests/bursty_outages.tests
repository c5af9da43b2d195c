// How a load that comes in bursts recovers from an outage.
import ./disk { disk_for, settled_disk, settled_mean }
import ./jobs { Job, cycle_of, one_in }
import ./patterns { Lag, Pattern, disk_with }

test "a bursty load gets its price back too, and is held to the capacity on average" {
  var disk = settled_disk(:cycle([2.0, 0.0]))
  disk.run_through(799, 100.0)
  before = disk.price()
  disk.run_through(919, 0.0)
  disk.run_through(920, 100.0)
  expect disk.price() == before
  expect 90.0 <= disk.run(100) <= 110.0
}

test "a bursty load follows a change in the capacity, and recovers from an outage" (
  pattern: Pattern,
  lag: Lag,
) {
  set_time_limit(120s)
  var disk = disk_with(pattern, lag)
  disk.capacities[0] = each(0.0, 10.0, 900.0)
  disk.run(400)
  disk.capacities[0] = 100.0
  expect 90.0 <= settled_mean(edit disk) <= 110.0
}

type OutageLength = Int where 1 <= it <= 200

test "any load gets its price back after an outage, and is held to the capacity on average" (
  pattern: Pattern,
  lag: Lag,
  length: OutageLength,
) {
  set_time_limit(120s)
  var disk = disk_with(pattern, lag)
  if each(false, true) { disk.controller.set_limit("0", 400.0) }
  disk.run(800)
  before = disk.price()
  disk.capacities[0] = 0.0
  disk.run(length)

  // The disk comes back in a lull, since an overloaded price can't fall.
  disk.capacities[0] = 100.0
  disk.step(wrong_load: 0.0)
  expect disk.price() <= before

  // Under a lag, the reports that still show the outage's load make a mere ripple overshoot.
  first_mean = disk.run(800)
  if lag == 0 { expect 90.0 <= first_mean <= 110.0 }
  expect 90.0 <= disk.run(800) <= 110.0
}

test "a bursty load doesn't surge after an outage, wherever in its cycle that starts and ends" {
  set_time_limit(120s)
  var disk = disk_for([Job { habit: one_in(each(2, 4)) }], lag: each(0, 4))
  disk.run(800 + each(0..4))
  disk.capacities[0] = 0.0
  disk.run(120 + each(0..4))
  disk.capacities[0] = 100.0
  disk.run(1)
  for _ in 0..100 {
    expect disk.rate().is_near(100.0, 10.0)
    disk.step()
  }
}

// These bursts go on through the outage and after it, so the load never stops being bursty.
test "a flow isn't starved after an outage by the bursts of a job whose rate is fixed" (
  pattern: Pattern,
  lag: Lag,
) {
  set_time_limit(120s)
  fixed = each(10.0, 50.0, 70.0)
  var disk = disk_with(pattern, lag, Job { min_rate: fixed, max_rate: fixed }, [Job {}])
  disk.capacities[0] = 0.0
  disk.run(400)
  disk.capacities[0] = 100.0
  expect 90.0 <= settled_mean(edit disk) <= 110.0
}

test "nor by bursts that take most of the capacity, and only just go over it" {
  habit = cycle_of(List.filled_by(16, i => if i < 5 { 101.0 } else { 79.0 }))
  var disk = disk_for([Job { habit, min_rate: 86.0, max_rate: 86.0 }, Job {}], lag: each(0, 4))
  disk.capacities[0] = 0.0
  disk.run(400)
  disk.capacities[0] = 100.0
  expect 90.0 <= settled_mean(edit disk) <= 110.0
}
