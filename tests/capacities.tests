// Bursty loads on a disk whose capacity keeps changing.
import random
import ./disk { disk_for }
import ./jobs { Habit, Job }
import ./patterns { Lag, Pattern, disk_with }
import ./world { World }

// Each report has the next of these capacities in turn, or one drawn evenly from 10 to 190.
type Capacities = cycle(List<F64>) | drawn

// The mean load over the mean capacity, in this many reports after the first 800.
fn usage(edit disk: World, capacities: Capacities, reports: Int) -> F64 {
  var rng = random.new(2), total_load = 0.0, total_capacity = 0.0
  for report in 0..800 + reports {
    disk.capacities[0] = match capacities {
      :cycle(amounts) => amounts[report % amounts.size]
      :drawn => 10.0 + 180.0 * rng.float()
    }

    load = disk.step()
    if report >= 800 {
      total_load += load
      total_capacity += disk.capacities[0]
    }
  }

  total_load / total_capacity
}

fn dips_to(low: F64) -> Capacities { :cycle([100.0, 100.0, 100.0, 100.0, low]) }

test "a bursty or a random load comes close to the mean capacity" {
  set_time_limit(120s)
  var disk = disk_for([Job { habit: each(Habit.cycle([2.0, 0.0]), :exponential) }])
  expect usage(edit disk, each(dips_to(10.0), dips_to(1.0), :drawn), 19_200).is_near(1.0, 0.05)
}

test "a steady load still follows each dip" {
  var disk = disk_for([Job {}])
  expect usage(edit disk, dips_to(10.0), 1000).is_near(85.5 / 82.0, 0.001)
}

type Capacity = Int where 10 <= it <= 190
type Cycle = List<Capacity> where it.size <= 16

// A load that swings less than this can pass for a steady one, and follow each dip.
fn has_deep_lulls(habit: Habit) -> Bool {
  :cycle(levels) = habit else return true
  for at, level in levels {
    if levels[(at + 1) % levels.size] < 0.5 * level { return true }
  }

  false
}

test "any bursty load comes within 10% of the mean capacity, however that repeats or varies" (
  pattern: Pattern,
  lag: Lag,
  cycle: Cycle,
) {
  set_time_limit(120s)
  var disk = disk_with(pattern, lag)
  if not has_deep_lulls(disk.jobs[0].habit) { return }
  capacities: Capacities = if cycle.is_empty() {
    :drawn
  } else {
    :cycle(cycle.map(amount => F64(amount)))
  }

  expect usage(edit disk, capacities, 1600).is_near(1.0, 0.1)
}

test "so does one whose swings are small beside the capacity's, or in step with them" {
  set_time_limit(120s)
  (pattern, lag, capacities) = each(
    (Pattern.on_and_off(13, 11, 47), 1, Capacities.cycle([10.0, 52.0])),
    (Pattern.on_and_off(11, 10, 39), 0, Capacities.cycle([82.0, 10.0, 10.0])),
    (Pattern.on_and_off(16, 2, 11), 3, Capacities.cycle([22.0, 11.0, 10.0, 62.0])),
    (
      Pattern.ragged(2, 3700390532573401136),
      4,
      Capacities.cycle([12.0, 47.0, 10.0, 77.0, 11.0, 58.0]),
    ),
  )

  var disk = disk_with(pattern, lag)
  expect usage(edit disk, capacities, 1600).is_near(1.0, 0.1)
}

test "so does one whose capacity stays at each level for a while" {
  set_time_limit(120s)
  (high, low, dip) = each((30, 30, 33.0), (80, 20, 10.0), (50, 50, 10.0))
  var disk = disk_for([Job { habit: each(Habit.cycle([2.0, 0.0]), :exponential) }])
  capacities = Capacities.cycle(List.filled(high, 100.0) + List.filled(low, dip))
  expect usage(edit disk, capacities, 3000).is_near(1.0, 0.1)
}

test "a bursty load comes down to a capacity that has dropped for good" {
  var disk = disk_for([Job { habit: :cycle([2.0, 0.0]) }])
  disk.run(800)
  disk.capacities[0] = each(50.0, 10.0, 1e-3)
  disk.run(300)
  expect disk.run(100).is_near(disk.capacities[0], 0.1 * disk.capacities[0])
}

test "one that's only just bursty meets a drop at once, if it dwarfs the bursts" {
  var disk = disk_for([Job { habit: :cycle([0.85, 1.15]) }])
  disk.run(800)
  disk.capacities[0] = each(40.0, 30.0)
  disk.run(10)
  expect disk.rate().is_near(disk.capacities[0], 0.2 * disk.capacities[0])
}

test "one wild capacity barely moves a bursty job's rate, and doesn't hide a later overload" {
  var disk = disk_for([Job { habit: :cycle([2.0, 0.0]) }])
  disk.run(each(800, 801))
  disk.capacities[0] = each(5e-324, 1e4, F64.max_value())
  disk.step()
  disk.capacities[0] = 100.0
  for _ in 0..50 {
    expect disk.rate().is_near(100.0, 5.0)
    disk.step()
  }

  disk.add(disk.jobs[0])
  disk.run(200)
  expect disk.run(100) <= 110.0
}
