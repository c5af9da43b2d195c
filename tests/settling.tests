// Where the rates end up, on networks whose fair rates can be worked out by hand.
import ./jobs { job_on }
import ./world { World }

test "flows share a resource in proportion to their weights, in any units" {
  rate = each(1e-6, 1.0, 1e12)
  weight = each(1e-9, 1.0, 1e15)
  jobs = [1.0, 3.0].map(share => job_on([0], share * weight, max_rate: 1e3 * rate))
  var world = World.new([100.0 * rate], jobs)
  world.run(30)
  expect world.stays_at([25.0 * rate, 75.0 * rate])
}

test "a flow that uses three full resources gets a third of what a flow on just one does" {
  var world =
    World.new([100.0, 100.0, 100.0], [job_on([0, 1, 2]), job_on([0]), job_on([1]), job_on([2])])
  world.run(30)
  expect world.stays_at([25.0, 75.0, 75.0, 75.0])
}

test "the flows that are free to move share what the bounded ones leave" {
  var world =
    World.new([100.0], [job_on([0], max_rate: 5.0), job_on([0], min_rate: 55.0), job_on([0])])
  world.run(50)
  expect world.stays_at([5.0, 55.0, 40.0])
}

test "the bottleneck moves when the capacities change, and the old one becomes free" {
  var world = World.new([40.0, 100.0], [job_on([0, 1])])
  world.run(50)
  expect world.stays_at([40.0]) and world.controller.bottleneck("0") == "0"

  world.capacities = [100.0, 20.0]
  world.run(20)
  expect world.stays_at([20.0]) and world.controller.bottleneck("0") == "1"
  expect world.controller.price("0") == 0.0

  world.capacities = [5e3, 5e3]
  world.run(20)
  expect world.stays_at([1e3], 0.0) and world.controller.bottleneck("0") is none
}

test "minimums that don't fit are kept, and rates recover as soon as there's room" {
  var world = World.new([50.0], [job_on([0], min_rate: 40.0), job_on([0], 3.0, min_rate: 40.0)])
  world.run(2000)
  expect world.stays_at([40.0, 40.0], 0.0)

  world.capacities = [400.0]
  world.run(15)
  expect world.stays_at([100.0, 300.0])
}

test "flows with no minimum recover from an outage, however long it was" {
  var world = World.new([0.0], [job_on([0]), job_on([0], 3.0)])
  world.run(each(100, 3000))
  world.capacities = [100.0]
  world.run(60)
  expect world.stays_at([25.0, 75.0])
}

test "flows settle into the little room that a large foreground load leaves" {
  var world = World.new([10_100.0], [job_on([0]), job_on([0], 3.0)])
  world.foreground = 10_000.0
  world.run(200)
  expect world.stays_at([25.0, 75.0])
}

test "of two resources that are nearly as tight, only the tighter ends up with a price" {
  var world = World.new([100.0, 99.0], [job_on([0, 1])])
  world.run(200)
  expect world.stays_at([99.0], 0.001) and world.controller.price("0") == 0.0
}

test "a large foreground load doesn't make a lagging price swing" {
  var world = World.new([1100.0], [job_on([0]), job_on([0], 3.0)])
  world.foreground = 1000.0
  world.lag = each(1..5)
  world.run(200)
  expect world.stays_at([25.0, 75.0])
}

test "a flow that joins gets its share, and gives it back when it leaves" {
  var world = World.new([100.0], [job_on([0])])
  world.run(50)
  world.add(job_on([0], 3.0))
  world.run(20)
  expect world.stays_at([25.0, 75.0])

  world.remove_last_job()
  world.run(20)
  expect world.stays_at([100.0])
}

test "a resource of unknown capacity can be held at a target utilization" {
  var world = World.new([0.8], [job_on([0]), job_on([0], 3.0)])
  for _ in 0..100 {
    fraction_busy = min(world.rates().sum() / 200.0, 1.0)
    world.step(fraction_busy)
  }

  expect world.rates()[0].is_near(40.0, 0.1) and world.rates()[1].is_near(120.0, 0.1)
}
