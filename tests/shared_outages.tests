// What one resource's outage does to the other resources that its flows use.
import congestion { Controller, Flow, Report, Settings }
import ./patterns { Percent, Period }
import ./world { World, flow, is_close }

const disk = 0
const uplink = 1

fn backup(max_rate: F64 = 200.0) -> Flow { flow([disk, uplink], 2.0, max_rate: max_rate) }
fn scrub() -> Flow { flow([disk], max_rate: 200.0) }
fn sync(max_rate: F64) -> Flow { flow([uplink], max_rate: max_rate) }

fn world_with(flows: [Flow]) -> World { World.new([120.0, 30.0], flows, Settings { max_age: 5s }) }

// Makes the reports from the next one through the last, with this capacity for the disk. The loads
// are the rates times each of the multiples in turn. Returns the uplink's highest load.
fn run_through(
  edit world: World,
  last: Int,
  disk_capacity: F64,
  multiples: [F64] = [1.0],
) -> ignorable F64 {
  world.capacities[disk] = disk_capacity
  var peak = 0.0
  while world.updates <= last {
    world.now += 1s
    for at, capacity in world.capacities {
      load = world.controller.granted("{at}") * multiples[world.updates % multiples.size]
      world.controller.report("{at}", Report { load, capacity, measured_at: world.now })
      if at == uplink { peak = max(peak, load) }
    }

    world.controller.update(world.now)
    world.updates += 1
  }

  peak
}

// The outage runs from report 100 through the last.
data Case { flows: List<Flow>, last: Int = 219, error: F64 = 0.0 }

test "the end of a disk's outage doesn't flood the uplink that its job also uses" {
  Case { flows, last, error } = each(
    Case { flows: [backup(), scrub()] },
    Case { flows: [backup(), scrub()], error: 0.01 },
    Case { flows: [backup(), scrub(), sync(1.0)] },
    Case { flows: [backup(1e3)], last: 104 },
  )

  multiples = [1.0 + error, 1.0 - error]
  var world = world_with(flows)
  run_through(edit world, 99, 120.0, multiples)
  expect run_through(edit world, last, 0.0, multiples) <= 33.0
  expect run_through(edit world, 999, 120.0, multiples) <= 33.0
}

test "the uplink keeps its price, and the job is back at its rate at once" {
  var world = world_with([backup(), scrub()])
  run_through(edit world, 99, 120.0)
  before = world.controller.price("{uplink}")
  run_through(edit world, 219, 0.0)
  run_through(edit world, 220, 120.0)
  expect world.controller.price("{uplink}").is_near(before, 0.01 * before)
  expect world.rates()[0].is_near(30.0, 0.3)
}

test "another flow that can use the uplink gets all of it until the disk is back" {
  var world = world_with([backup(), scrub(), sync(200.0)])
  run_through(edit world, 99, 120.0)
  expect world.rates()[2].is_near(10.68, 0.1068)
  expect run_through(edit world, 150, 0.0) <= 80.0
  expect world.rates()[2].is_near(30.0, 0.3)
  expect run_through(edit world, 219, 0.0) <= 80.0
  expect run_through(edit world, 320, 120.0) <= 80.0
  expect world.rates()[2].is_near(10.68, 0.1068)
}

test "but not one that a limit holds, or that another price keeps at its minimum" {
  var controller = Controller.new(Settings { max_age: 5s })
  for name in ["0", "1", "2"] { controller.add_resource(name, 0.0625) }
  controller.set_flow("backup", backup())
  (limit, min_rate, falls) = each(
    (7.0, 0.0, false),
    (8.0 - 1e-12, 0.0, false),
    (8.0, 0.0, false),
    (9.0, 0.0, true),
    (99.0, 16.0 - 1e-12, false),
    (99.0, 15.0, true),
  )

  controller.set_flow("sync", flow([uplink, 2], min_rate: min_rate))
  controller.set_limit("2", limit)

  now = Clock.monotonic()
  controller.report("{disk}", Report { load: 16.0, capacity: 0.0, measured_at: now })
  controller.report("{uplink}", Report { load: 24.0, capacity: 30.0, measured_at: now })
  controller.update(now)
  expect (controller.price("{uplink}") < 0.0625) == falls
}

fn world_priced_at(price: F64, only: Flow) -> World {
  var controller = Controller.new(Settings { max_age: 5s })
  for resource in [disk, uplink] { controller.add_resource("{resource}", price) }
  controller.set_flow("0", only)
  World { controller, flows: [only], capacities: [100.0, 100.0] }
}

// Only the uplink reports. Returns its price after the update.
fn report_idle_uplink(edit controller: Controller, now: MonotonicTime) -> F64 {
  controller.report("{uplink}", Report { load: 0.0, capacity: 100.0, measured_at: now })
  controller.update(now)
  controller.price("{uplink}")
}

test "room is kept until the flow is removed, even if it's paused and its disk has gone silent" {
  world = world_priced_at(0.04, flow([disk, uplink], max_rate: each(1e3, 0.0)))
  var controller = copy world.controller
  start = world.now
  controller.report("{disk}", Report { load: 10.0, capacity: 0.0, measured_at: start })
  for second in 0..=20 {
    expect report_idle_uplink(edit controller, start + 1s * second) == 0.04
  }

  expect controller.is_stale("{disk}", start + 20s)

  controller.remove_flow("0")
  expect is_close(report_idle_uplink(edit controller, start + 21s), 0.02)
}

test "when two outages overlap, each price goes back, and the flow waits for the later one" {
  var world = world_priced_at(0.02, flow([disk, uplink], 4.0))
  for report in 0..=99 {
    world.capacities[disk] = if 10 <= report <= 39 { 0.0 } else { 100.0 }
    world.capacities[uplink] = if 10 <= report <= 59 { 0.0 } else { 100.0 }
    world.run(1)
    if report >= 40 { expect is_close(world.controller.price("{disk}"), 0.02) }
    if report == 59 { expect world.rates()[0] < 0.001 }
    if report >= 60 {
      expect is_close(world.controller.price("{uplink}"), 0.02)
        and is_close(world.rates()[0], 100.0)
    }
  }
}

type Length = Int where 20 <= it <= 300

// The fixed flow's bursts can overload the uplink by themselves, all through the outage.
test "however the loads repeat, a job comes back to about the rate that it had" (
  period: Period,
  rest: Percent,
  length: Length,
) {
  set_time_limit(120s)
  levels = List.filled_by(period, i => if 2 * i < period { 100.0 } else { F64(rest) })
  multiples = levels.map(level => level * F64(period) / levels.sum())
  fixed = each(0.0, 20.0)
  var world = world_with([backup(), scrub(), flow([uplink], min_rate: fixed, max_rate: fixed)])
  run_through(edit world, 1199, 120.0, multiples)
  before = world.rates()[0]
  run_through(edit world, 1199 + length, 0.0, multiples)
  for _ in 0..200 {
    run_through(edit world, world.updates, 120.0, multiples)
    expect world.rates()[0].is_near(before, 0.25 * before)
  }
}

test "a job that's busy in one report of 16 is still held to the uplink's capacity afterward" {
  set_time_limit(120s)
  multiples = List.filled_by(16, i => if i == 0 { 16.0 } else { 0.0 })
  var world = world_with([backup(), scrub()])
  run_through(edit world, 1199, 120.0, multiples)
  run_through(edit world, 1311 + each(0, 1, 8, 15), 0.0, multiples)
  var total = 0.0
  for _ in 0..10 {
    total += run_through(edit world, world.updates + 15, 120.0, multiples)
  }

  expect 27.0 <= total / 160.0 <= 33.0
}
