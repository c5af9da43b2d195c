// Loads that come in bursts, and the steady ones that mustn't pay for the care that those need.
import ./disk { Disk, Job }

// The lowest rate in the next 800 updates, and how many of them pass before it's within 5% of 100
// for good.
fn lowest_rate_and_wait(edit disk: Disk) -> (F64, Int) {
  var lowest = disk.rate(), wait = 0
  for count in 1..=800 {
    if not disk.rate().is_near(100.0, 5.0) { wait = count }
    disk.step()
    lowest = min(lowest, disk.rate())
  }

  (lowest, wait)
}

test "a steady load settles promptly" {
  (lag, limit) = each((0, 20), (4, 45), (8, 140))
  var disk = Disk.new([Job {}], lag)
  (_, wait) = lowest_rate_and_wait(edit disk)
  expect wait <= limit
}

test "a steady load recovers promptly from an outage" {
  var disk = Disk.new([Job {}])
  disk.run(100)
  disk.capacity = 0.0
  disk.run(120)
  disk.capacity = 100.0
  (_, wait) = lowest_rate_and_wait(edit disk)
  expect wait <= 55
}

test "one wild report cuts a steady rate by a third at most, and not for long" {
  var disk = Disk.new([Job {}])
  disk.run(300)
  disk.step(wrong_load: 1e6)
  (lowest, wait) = lowest_rate_and_wait(edit disk)
  expect lowest >= 66.0 and wait <= 12
}
