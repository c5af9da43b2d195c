// Short outages that keep coming, and the reports between them, which still have to move the price.
import ./disk { settled_disk }
import ./jobs { Habit, Job }
import ./patterns { Pattern, disk_with }
import ./world { World }

// The first outage starts with the report whose number is the period.
data Outages { period: Int, length: Int = 1 }

// Makes the reports from the next one through the last, and returns the loads outside the outages.
fn Outages.afflict(self, edit disk: World, last: Int) -> ignorable List<F64> {
  var loads = List<F64>()
  for report in disk.updates..=last {
    is_down = report >= @period and report % @period < @length
    disk.capacities[0] = if is_down { 0.0 } else { 100.0 }
    load = disk.step()
    if not is_down { loads.push(load) }
  }

  loads
}

fn mean_of(loads: [F64]) -> F64 { loads.sum() / F64(loads.size) }

// The job that had three quarters of the disk has just left.
fn disk_with_room(habit: Habit, outages: Outages) -> World {
  var disk = settled_disk(habit)
  outages.afflict(edit disk, 102)
  disk.remove_last_job()
  disk
}

test "a job with a 1% measuring error takes up the room that another has left" {
  set_time_limit(120s)
  outages = Outages { period: 10 }
  var disk = disk_with_room(each(:cycle([1.01, 0.99]), :noisy(0.01)), outages)
  for last in [199, 999, 9999] {
    outages.afflict(edit disk, last)
    expect 90.0 <= disk.rate() <= 110.0
  }
}

test "so does a random or a bursty one" {
  set_time_limit(120s)
  (habit, period) = each((Habit.exponential, 10), (Habit.cycle([2.0, 0.0]), 16))
  outages = Outages { period }
  var disk = disk_with_room(habit, outages)
  outages.afflict(edit disk, 999)
  expect 80.0 <= mean_of(outages.afflict(edit disk, 4999)) <= 110.0
}

test "bursts that an outage keeps hiding, or ending in, don't set a job free" {
  (pattern, period) = each(
    (Pattern.on_and_off(15, 1, 0), 30),
    (Pattern.on_and_off(16, 3, 0), 20),
    (Pattern.on_and_off(15, 1, 11), 60),
    (Pattern.on_and_off(16, 1, 5), 64),
  )
  outages = Outages { period, length: 2 }
  var disk = disk_with(pattern, 0)
  outages.afflict(edit disk, 799)
  disk.add(Job { ..disk.jobs[0], weight: 3.0 })
  outages.afflict(edit disk, 1599)
  for last in [2399, 3199, 3999] {
    expect 80.0 <= mean_of(outages.afflict(edit disk, last)) <= 110.0
  }
}

// Whether half of the next 16 outages would end in an overload, which keeps a price from going
// back.
fn Outages.end_in_overloads(self, take disk: World) -> Bool {
  var count = 0
  for _ in 0..16 {
    end = disk.updates.round_up(@period) + @length
    @afflict(edit disk, end - 1)
    if @afflict(edit disk, end)[0] > 100.0 { count += 1 }
  }

  count >= 8
}

fn expect_full_use(edit disk: World, outages: Outages) {
  mean = mean_of(outages.afflict(edit disk, disk.updates + 799))
  expect mean <= 110.0

  // A job that does nearly all of its work during the outages can't fill the rest of the time.
  expect mean >= 80.0
    or disk.rate() >= 500.0
    or (outages.length > 1 and outages.end_in_overloads(disk))
}

test "a random load doesn't overshoot after outages that leave its price too high" {
  outages = Outages { period: 45, length: 3 }
  var disk = disk_with(:random_draws(22), 0, others: [Job { habit: :exponential, weight: 3.0 }])
  disk.run(400)
  disk.remove_last_job()
  outages.afflict(edit disk, 1199)
  expect_full_use(edit disk, outages)
}

type Length = Int where 1 <= it <= 3

// The disk is down for one part in this many of the time.
type Rarity = Int where 10 <= it <= 20
type NoisePercent = Int where 0 <= it <= 20

test "between outages, any load finds the capacity again when a job leaves or joins" (
  pattern: Pattern,
  noise: NoisePercent?,
  length: Length,
  rarity: Rarity,
) {
  set_time_limit(120s)
  outages = Outages { period: rarity * length, length }
  var disk = disk_with(pattern, 0)
  if noise is some(percent) { disk.jobs[0].habit = :noisy(F64(percent) / 100.0) }
  other = Job { ..disk.jobs[0], weight: 3.0 }
  disk.add(other)
  disk.run(400)

  disk.remove_last_job()
  outages.afflict(edit disk, 1199)
  expect_full_use(edit disk, outages)

  disk.add(other)
  outages.afflict(edit disk, 2799)
  expect_full_use(edit disk, outages)
}
