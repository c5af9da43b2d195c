// What happens to a price when a report shows no capacity, and a later one shows some again.
import ./disk { disk_for, lowest_rate_and_wait, settled_disk }
import ./jobs { Job }
import ./world { World, is_close }

// The capacity has been zero from report 10 through the last.
fn disk_down_through(last: Int) -> World {
  var disk = settled_disk()
  disk.run_through(9, 100.0)
  disk.run_through(last, 0.0)
  disk
}

test "a price climbs through an outage until its flows all but stop" {
  var disk = disk_down_through(10)
  expect is_close(disk.price(), 0.06)
  for _ in 11..=129 {
    before = disk.price()
    disk.step()
    expect is_close(disk.price(), min(1.5 * before, 3e9))
  }
}

test "the end of an outage puts the price back, scaled up for a smaller capacity" {
  (capacity, price) = each((100.0, 0.04), (50.0, 0.08))
  var disk = disk_down_through(129)
  disk.run_through(130, capacity)
  expect is_close(disk.price(), price)
  expect is_close(disk.rate(0), 0.25 * capacity) and is_close(disk.rate(1), 0.75 * capacity)
  for _ in 0..500 {
    disk.step()
    expect disk.rate(0).is_near(0.25 * capacity, 0.0025 * capacity)
    expect disk.rate(1).is_near(0.75 * capacity, 0.0075 * capacity)
  }
}

test "so does the end of one that lasted for a single report" {
  var disk = disk_down_through(10)
  disk.run_through(11, 100.0)
  expect disk.price() == 0.04
}

test "and a report whose load is just the capacity" {
  var disk = disk_down_through(129)
  disk.capacities[0] = 100.0
  disk.step(wrong_load: 100.0)
  expect disk.price() == 0.04
}

test "a larger capacity gets just the old price, and the rates grow into it" {
  var disk = disk_down_through(129)
  disk.run_through(130, 200.0)
  expect disk.price() == 0.04
  expect is_close(disk.rate(0), 25.0) and is_close(disk.rate(1), 75.0)
  disk.run_through(169, 200.0)
  for _ in 0..500 {
    disk.step()
    expect disk.rate(0).is_near(50.0, 0.5) and disk.rate(1).is_near(150.0, 1.5)
  }
}

test "a disk that fades before an outage isn't flooded when it's back" {
  fade: List<F64> = each([5.0], [1.0], [50.0, 20.0, 5.0])
  var disk = settled_disk()
  disk.run_through(9 - fade.size, 100.0)
  for capacity in fade { disk.run_through(disk.updates, capacity) }
  before = disk.price()
  disk.run_through(129, 0.0)
  disk.run_through(130, 100.0)
  after = disk.price()
  for update in 131..600 {
    expect disk.step() <= 110.0
    if update >= 170 {
      expect disk.rate(0).is_near(25.0, 0.25) and disk.rate(1).is_near(75.0, 0.75)
    }
  }

  expect after == before
}

test "the usual step stands if it gives a lower price" {
  var disk = disk_down_through(10)
  disk.capacities[0] = 50.0
  disk.step(wrong_load: 0.0)
  expect is_close(disk.price(), 0.03)
}

test "a time without reports doesn't end an outage" {
  var disk = disk_down_through(39)
  high = disk.price()
  for _ in 40..=99 {
    disk.now += 1s
    disk.controller.update(disk.now)
    expect disk.price() == high
  }

  disk.capacities[0] = 100.0
  disk.step()
  expect disk.price() == 0.04
}

test "each outage goes back to its own starting point" {
  var disk = disk_down_through(39)
  disk.run_through(40, 100.0)
  expect disk.price() == 0.04
  disk.run_through(99, 100.0)
  disk.add(Job { weight: 4.0 })
  disk.run_through(299, 100.0)
  before = disk.price()
  expect before.is_near(0.08, 0.0008)
  disk.run_through(329, 0.0)
  disk.run_through(330, 100.0)
  expect disk.price() == before
}

test "an outage from the very first report has nothing to go back to, but the next one has" {
  var disk = settled_disk()
  disk.run_through(29, 0.0)
  expect is_close(disk.price(), 0.04 * 1.5.powi(30))
  disk.run_through(30, 100.0)
  halved = disk.price()
  expect halved.is_near(0.02 * 1.5.powi(30), 1e-5 * halved)
  disk.run_through(60, 0.0)
  disk.run_through(61, 100.0)
  expect disk.price() == halved
}

test "a limit holds from the update that puts a price back" {
  var disk = settled_disk()
  disk.controller.set_limit("0", 120.0)
  disk.run_through(9, 100.0)
  disk.run_through(129, 0.0)
  disk.run_through(130, 200.0)
  expect disk.price() == 0.04
  expect is_close(disk.rate(0), 25.0) and is_close(disk.rate(1), 75.0)
  for _ in 131..=170 { expect disk.step() <= 1.000001 * 120.0 }
  for _ in 0..500 {
    expect is_close(disk.rate(0), 30.0) and is_close(disk.rate(1), 90.0)
    expect disk.controller.held_by("0") == "0" and disk.controller.held_by("1") == "0"
    disk.step()
  }
}

test "the price that's put back doesn't allow for new flows, but a limit does" {
  (limit, total) = each((none, 1100.0), (some(120.0), 120.0))
  var disk = settled_disk()
  if limit is some(most) { disk.controller.set_limit("0", most) }
  disk.run_through(9, 100.0)
  disk.run_through(49, 0.0)
  for _ in 0..40 { disk.add(Job {}) }
  disk.run_through(129, 0.0)
  disk.run_through(130, 100.0)
  expect is_close(disk.price(), 0.04) and is_close(disk.controller.granted("0"), total)
}

test "an overloaded price doesn't fall when an outage ends, and comes down by steps afterward" {
  var disk = disk_down_through(39)
  high = disk.price()
  disk.capacities[0] = 100.0
  disk.step(wrong_load: 101.0)
  expect disk.price() > high
  disk.step()
  expect disk.price() >= high / 2.0
}

test "an overloaded price does go back if that raises it" {
  var disk = disk_down_through(10)
  disk.capacities[0] = 62.5
  disk.step(wrong_load: 200.0)
  expect is_close(disk.price(), 0.064)
}

test "a resource that's idle and down in every other report still answers an overload" {
  var disk = settled_disk()
  disk.step()
  disk.add(Job { weight: 4.0 })
  for _ in 0..50 {
    disk.capacities[0] = 0.0
    disk.step(wrong_load: 0.0)
    disk.capacities[0] = 100.0
    disk.step()
  }

  expect disk.price().is_near(0.08, 0.0008)
}

test "a steady load recovers promptly from an outage" {
  var disk = disk_for([Job {}])
  disk.run(100)
  disk.capacities[0] = 0.0
  disk.run(120)
  disk.capacities[0] = 100.0
  (_, wait) = lowest_rate_and_wait(edit disk)
  expect wait <= 1
}

// At a bursty load's pace, the price would barely have moved.
test "a steady load isn't taken for a bursty one after an outage" {
  var disk = disk_down_through(129)
  disk.run_through(130, 100.0)
  disk.add(Job { weight: 4.0 })
  disk.run(8)
  expect disk.price().is_near(0.08, 0.0008)
}

type Capacity = Int where 1 <= it <= 100
type Fade = List<Capacity> where it.size <= 8
type Length = Int where 4 <= it <= 200

// After a shorter outage, the usual step can give a lower price.
test "however a disk fades, its jobs come back no faster than they were going" (
  fade: Fade,
  length: Length,
  back_at: Capacity,
) {
  var disk = settled_disk()
  disk.run_through(9, 100.0)
  for capacity in fade { disk.run_through(disk.updates, F64(capacity)) }
  before = disk.controller.granted("0")
  disk.run_through(disk.updates + length - 1, 0.0)
  disk.run_through(disk.updates, 3.0 * F64(back_at))
  expect disk.controller.granted("0") <= before
}
