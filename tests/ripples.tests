// A job that shares its disk with a fixed load, whose peaks go over the capacity by themselves.
import random
import ./disk { disk_for }
import ./jobs { Habit, Job, cycle_of }
import ./patterns { Lag, Percent, Period }
import ./world { World }

fn disk_beside(habit: Habit, fixed: F64, is_declared: Bool) -> World {
  if is_declared {
    disk_for([Job {}, Job { habit, min_rate: fixed, max_rate: fixed }])
  } else {
    World { ..disk_for([Job {}]), foreground: fixed, foreground_habit: habit }
  }
}

// The job's rate after each of the next updates.
fn next_rates(edit disk: World, updates: Int) -> List<F64> {
  var rates = List<F64>()
  for _ in 0..updates {
    disk.step()
    rates.push(disk.rate())
  }

  rates
}

test "a job beside a rippling load is back within 800 updates of a dip, and doesn't flood the disk" {
  set_time_limit(120s)
  (habit, fixed) = each(
    (Habit.cycle([88.0, 88.0, 88.0, 102.0].map(load => load / 91.5)), 91.5),
    (Habit.cycle([88.0 / 95.0, 102.0 / 95.0]), 95.0),
    (Habit.noisy(0.1), 92.0),
  )

  var disk = disk_beside(habit, fixed, is_declared: each(true, false))
  disk.run_through(999, 100.0)
  disk.run_through(each(1119, 1019), 50.0)
  disk.capacities[0] = 100.0
  rates = next_rates(edit disk, 3920 - disk.updates)
  expect rates.all(rate => rate <= 30.0)

  spare = 100.0 - fixed
  for hundred in rates.last_items(2000).chunks(100) {
    expect spare / 2.0 <= hundred.sum() / 100.0 <= 2.0 * spare
  }
}

type Spare = Int where 3 <= it <= 30
type DipLength = Int where 1 <= it <= 300

// Each report of the period has a load of its own, which is up to `depth` below the peak.
test "a job takes up the room that any repeating load leaves, after any dip" (
  period: Period,
  depth: Percent,
  seed: u64,
  spare: Spare,
  length: DipLength,
  lag: Lag,
) {
  set_time_limit(120s)
  var rng = random.new(seed)
  levels = List.filled_by(period, _ => 100.0 - F64(depth) * rng.float())
  room = F64(spare)
  var disk = disk_for([Job {}], lag, price: 1.0 / room)
  disk.foreground = 100.0 - room
  disk.foreground_habit = cycle_of(levels)
  disk.run_through(99, 100.0)
  disk.run_through(99 + length, each(50.0, 1.0))
  disk.capacities[0] = 100.0
  disk.run(800)

  // A bursty load is only held to within 10% of the capacity.
  for hundred in next_rates(edit disk, 400).chunks(100) {
    expect room / 2.0 <= hundred.sum() / 100.0 <= max(2.0 * room, room + 10.0)
  }
}
