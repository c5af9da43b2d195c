// How prices find the true capacity below a limit.
import ./disk { disk_for }
import ./jobs { Job, job_on }
import ./world { World }

fn limited_disk(limit: F64, jobs: [Job], lag: Size = 0) -> World {
  var disk = disk_for(jobs, lag)
  disk.controller.set_limit("0", limit)
  disk.controller.update(disk.now)
  disk
}

fn fits(total: F64, limit: F64) -> Bool { total <= 1.000001 * limit }

test "200 flows that start together stay within the limit, and settle promptly" {
  max_rate = each(200.0, 1e9)
  var disk = limited_disk(120.0, [])
  for count in 1..=200 {
    disk.add(Job { max_rate })
    rates = List.filled_by(count, at => disk.rate(at))
    expect rates[0] > 0.0 and rates.all(rate => rate == rates[0]) and fits(rates.sum(), 120.0)
  }

  for count in 1..=100 {
    expect fits(disk.step(), 120.0)
    for at in 0..200 { expect count < 10 or disk.rate(at).is_near(0.5, 0.025) }
  }
}

test "flows that come back from an idle time stay within the limit, and settle promptly" {
  var disk = limited_disk(120.0, [Job {}, Job { weight: 3.0 }])
  for report in 0..400 {
    for edit job in disk.jobs {
      job.habit = if 100 <= report < 130 { :cycle([0.0]) } else { :steady }
    }

    expect fits(disk.step(), 120.0)
    if report >= 145 {
      expect disk.rate(0).is_near(25.0, 1.25) and disk.rate(1).is_near(75.0, 3.75)
    }
  }
}

test "a bursty job under a limit is held to the capacity on average" {
  var disk = limited_disk(150.0, [Job { habit: :cycle([2.0, 0.0]) }]), total = 0.0
  for report in 0..1600 {
    expect disk.rate() <= 150.0
    load = disk.step()
    if report >= 800 { total += load }
  }

  expect 90.0 <= total / 800.0 <= 110.0
}

test "a bursty job gets nearly all of a limit that's below the capacity" {
  var disk = limited_disk(80.0, [Job { habit: each(:cycle([2.0, 0.0]), :exponential) }])
  disk.run(200)
  var total = 0.0
  for _ in 0..800 {
    disk.step()
    total += disk.rate()
  }

  expect total / 800.0 >= 79.0
}

test "even a slight overload under a limit slows the flows by the second update" {
  limit = each(100.5, 120.0)
  var disk = limited_disk(limit, [Job { max_rate: each(200.0, 1e9, F64.max_value()) }])
  disk.run(2)
  expect disk.rate() - 100.0 < 0.7 * (limit - 100.0)
}

test "a flow that a limit keeps at its minimum doesn't hold up the answer to an overload" {
  pinned = Job { weight: each(1e-9, 1.0), min_rate: 60.0, max_rate: each(60.0, 1e9) }
  var disk = limited_disk(120.0, [Job { weight: 100.0, max_rate: 1e9 }, pinned])
  disk.run(20)
  expect disk.rate().is_near(40.0, 2.0)
}

test "nor does one that another resource's limit has stopped" {
  var world = World.new([100.0, 100.0], [job_on([0], max_rate: 1e9), job_on([0, 1], max_rate: 1e9)])
  world.controller.set_limit("0", 120.0)
  world.controller.set_limit("1", 0.0)
  world.controller.update(world.now)
  world.run(10)
  expect world.stays_at([100.0, 0.0])
}

test "an overload is answered promptly when the limit is on another of the flow's resources" {
  var world = World.new([100.0, 1e3, 1e3, 1e3, 1e3], [job_on([0, 1, 2, 3, 4], max_rate: 1e9)])
  world.controller.set_limit("4", 120.0)
  world.run(20)
  expect world.stays_at([100.0]) and world.controller.bottleneck("0") == "0"
}

test "and when one flow under the limit already pays for another resource" {
  var world = World.new([1e3, 30.0], [job_on([0], max_rate: 1e9), job_on([0, 1], max_rate: 1e9)])
  world.controller.set_limit("0", 120.0)
  world.run(50)
  expect world.stays_at([90.0, 30.0])
  world.capacities[0] = 100.0
  world.run(20)
  expect world.stays_at([70.0, 30.0], 0.05)
}

test "an overload under a limit of zero gives a price, but doesn't starve the flow afterward" {
  var disk = limited_disk(0.0, [Job {}])
  for _ in 0..3 { disk.step(wrong_load: 200.0) }
  expect disk.price() > 0.0
  disk.controller.set_limit("0", 120.0)
  expect disk.rate() == 120.0
}

test "each wild report cuts at most a third of what a flow was really getting" {
  var disk = limited_disk(each(10.0, 90.0, 120.0), [Job { max_rate: 1e9 }, Job { weight: 3.0 }])
  disk.run(each(0, 1, 300))
  for _ in 0..5 {
    before = [disk.rate(0), disk.rate(1)]
    disk.step(wrong_load: 1e6)
    for at, rate in before { expect disk.rate(at) >= 0.666666 * rate }
  }
}

test "a price doesn't lock in a rate that was only short until the next update" {
  var disk = limited_disk(120.0, [Job {}])
  disk.controller.set_flow("small", Job { weight: 1e3, max_rate: 1.0 }.flow())
  expect disk.rate() < 1.0
  disk.step(wrong_load: 120.0)
  expect disk.rate() > 100.0
}
