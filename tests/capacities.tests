// Bursty loads on a disk whose capacity keeps changing.
import random
import ./disk { Disk, Habit, Job }

// Each report has the next of these capacities in turn, or one drawn evenly from 10 to 190.
type Capacities = cycle(List<F64>) | drawn

// The mean load over the mean capacity, in this many reports after the first 800.
fn usage(edit disk: Disk, capacities: Capacities, reports: Int) -> F64 {
  var rng = random.new(2), total_load = 0.0, total_capacity = 0.0
  for report in 0..800 + reports {
    disk.capacity = match capacities {
      :cycle(amounts) => amounts[report % amounts.size]
      :drawn => 10.0 + 180.0 * rng.float()
    }

    load = disk.step()
    if report >= 800 {
      total_load += load
      total_capacity += disk.capacity
    }
  }

  total_load / total_capacity
}

fn dips_to(low: F64) -> Capacities { :cycle([100.0, 100.0, 100.0, 100.0, low]) }

test "a bursty or a random load comes close to the mean capacity" {
  set_time_limit(120s)
  var disk = Disk.new([Job { habit: each(Habit.cycle([2.0, 0.0]), :exponential) }])
  expect usage(edit disk, each(dips_to(10.0), dips_to(1.0), :drawn), 19_200).is_near(1.0, 0.05)
}

test "a steady load still follows each dip" {
  var disk = Disk.new([Job {}])
  expect usage(edit disk, dips_to(10.0), 1000).is_near(85.5 / 82.0, 0.001)
}
