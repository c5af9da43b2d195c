// What one resource's outage does to the other resources that its flows use.
import congestion { Controller, Report, Settings }
import ./jobs { Habit, Job, cycle_of, job_on, one_in }
import ./patterns { Percent, Period }
import ./world { World, is_close }

const disk = 0
const uplink = 1

fn backup(max_rate: F64 = 200.0) -> Job { job_on([disk, uplink], 2.0, max_rate: max_rate) }
fn scrub() -> Job { job_on([disk], max_rate: 200.0) }
fn sync(max_rate: F64) -> Job { job_on([uplink], max_rate: max_rate) }

// The jobs are all given the habit, and it's the uplink's loads that are returned.
fn world_with(jobs: [Job], habit: Habit = :steady) -> World {
  world = World.new([120.0, 30.0], jobs.map(job => Job { ..job, habit }), Settings { max_age: 5s })
  World { ..world, watched: uplink }
}

// The outage runs from report 100 through the last.
data Case { jobs: List<Job>, last: Int = 219, error: F64 = 0.0 }

test "the end of a disk's outage doesn't flood the uplink that its job also uses" {
  Case { jobs, last, error } = each(
    Case { jobs: [backup(), scrub()] },
    Case { jobs: [backup(), scrub()], error: 0.01 },
    Case { jobs: [backup(), scrub(), sync(1.0)] },
    Case { jobs: [backup(1e3)], last: 104 },
  )

  var world = world_with(jobs, :cycle([1.0 + error, 1.0 - error]))
  world.run_through(99, 120.0)
  expect world.run_through(last, 0.0).all(load => load <= 33.0)
  expect world.run_through(999, 120.0).all(load => load <= 33.0)
}

test "the uplink keeps its price, and the job is back at its rate at once" {
  var world = world_with([backup(), scrub()])
  world.run_through(99, 120.0)
  before = world.price(uplink)
  world.run_through(219, 0.0)
  world.run_through(220, 120.0)
  expect world.price(uplink).is_near(before, 0.01 * before)
  expect world.rate(0).is_near(30.0, 0.3)
}

test "another flow that can use the uplink gets all of it until the disk is back" {
  var world = world_with([backup(), scrub(), sync(200.0)])
  world.run_through(99, 120.0)
  expect world.rate(2).is_near(10.68, 0.1068)
  expect world.run_through(150, 0.0).all(load => load <= 80.0)
  expect world.rate(2).is_near(30.0, 0.3)
  expect world.run_through(219, 0.0).all(load => load <= 80.0)
  expect world.run_through(320, 120.0).all(load => load <= 80.0)
  expect world.rate(2).is_near(10.68, 0.1068)
}

test "but not one that a limit holds, or that another price keeps at its minimum" {
  var controller = Controller.new(Settings { max_age: 5s })
  for name in ["0", "1", "2"] { controller.add_resource(name, 0.0625) }
  controller.set_flow("backup", backup().flow())
  (limit, min_rate, falls) = each(
    (7.0, 0.0, false),
    (8.0 - 1e-12, 0.0, false),
    (8.0, 0.0, false),
    (9.0, 0.0, true),
    (99.0, 16.0 - 1e-12, false),
    (99.0, 15.0, true),
  )

  controller.set_flow("sync", job_on([uplink, 2], min_rate: min_rate).flow())
  controller.set_limit("2", limit)

  now = Clock.monotonic()
  controller.report("{disk}", Report { load: 16.0, capacity: 0.0, measured_at: now })
  controller.report("{uplink}", Report { load: 24.0, capacity: 30.0, measured_at: now })
  controller.update(now)
  expect (controller.price("{uplink}") < 0.0625) == falls
}

fn world_priced_at(price: F64, only: Job) -> World {
  World.new([100.0, 100.0], [only], Settings { max_age: 5s }, price)
}

// Only the uplink reports. Returns its price after the update.
fn report_idle_uplink(edit controller: Controller, now: MonotonicTime) -> F64 {
  controller.report("{uplink}", Report { load: 0.0, capacity: 100.0, measured_at: now })
  controller.update(now)
  controller.price("{uplink}")
}

test "room is kept until the flow is removed, even if it's paused and its disk has gone silent" {
  world = world_priced_at(0.04, job_on([disk, uplink], max_rate: each(1e3, 0.0)))
  var controller = copy world.controller
  start = world.now
  controller.report("{disk}", Report { load: 10.0, capacity: 0.0, measured_at: start })
  for second in 0..=20 {
    expect report_idle_uplink(edit controller, start + 1s * second) == 0.04
  }

  expect controller.is_stale("{disk}", start + 20s)

  controller.remove_flow("0")
  expect is_close(report_idle_uplink(edit controller, start + 21s), 0.02)
}

test "when two outages overlap, each price goes back, and the flow waits for the later one" {
  var world = world_priced_at(0.02, job_on([disk, uplink], 4.0))
  for report in 0..=99 {
    world.capacities[disk] = if 10 <= report <= 39 { 0.0 } else { 100.0 }
    world.capacities[uplink] = if 10 <= report <= 59 { 0.0 } else { 100.0 }
    world.run(1)
    if report >= 40 { expect is_close(world.price(disk), 0.02) }
    if report == 59 { expect world.rate(0) < 0.001 }
    if report >= 60 {
      expect is_close(world.price(uplink), 0.02) and is_close(world.rate(0), 100.0)
    }
  }
}

type Length = Int where 20 <= it <= 300

// The fixed flow's bursts can overload the uplink by themselves, all through the outage.
test "however the loads repeat, a job comes back to about the rate that it had" (
  period: Period,
  rest: Percent,
  length: Length,
) {
  set_time_limit(120s)
  habit = cycle_of(List.filled_by(period, i => if 2 * i < period { 100.0 } else { F64(rest) }))
  fixed = each(0.0, 20.0)
  var world =
    world_with([backup(), scrub(), job_on([uplink], min_rate: fixed, max_rate: fixed)], habit)
  world.run_through(1199, 120.0)
  before = world.rate(0)
  world.run_through(1199 + length, 0.0)
  for _ in 0..200 {
    world.run_through(world.updates, 120.0)
    expect world.rate(0).is_near(before, 0.25 * before)
  }
}

test "a job that's busy in one report of 16 is still held to the uplink's capacity afterward" {
  set_time_limit(120s)
  var world = world_with([backup(), scrub()], one_in(16))
  world.run_through(1199, 120.0)
  world.run_through(1311 + each(0, 1, 8, 15), 0.0)
  world.capacities[disk] = 120.0
  expect 27.0 <= world.run(160) <= 33.0
}
