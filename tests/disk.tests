// Worlds with just one resource, which is a disk of capacity 100.
import congestion { Settings }
import ./jobs { Habit, Job }
import ./world { World }

pub fn disk_for(jobs: [Job], lag: Size = 0, gain: F64 = 0.5, price: F64 = 0.0) -> World {
  World { ..World.new([100.0], jobs, Settings { max_age: 5s, gain }, price), lag }
}

// Its two jobs start at their fair rates of 25 and 75.
pub fn settled_disk(habit: Habit = :steady) -> World {
  disk_for([Job { habit }, Job { habit, weight: 3.0 }], price: 0.04)
}

// The mean load over the 800 updates that follow the next 800.
pub fn settled_mean(edit disk: World) -> F64 {
  disk.run(800)
  disk.run(800)
}

// The lowest rate in the next 800 updates, and how many of them pass before it's within 5% of 100
// for good.
pub fn lowest_rate_and_wait(edit disk: World) -> (F64, Int) {
  var lowest = disk.rate(), wait = 0
  for count in 1..=800 {
    if not disk.rate().is_near(100.0, 5.0) { wait = count }
    disk.step()
    lowest = min(lowest, disk.rate())
  }

  (lowest, wait)
}
