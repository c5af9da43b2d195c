// Worlds with just one resource, which is a disk of capacity 100.
import congestion { Settings }
import ./jobs { Habit, Job }
import ./world { World }

pub fn disk_for(jobs: [Job], lag: Size = 0, gain: F64 = 0.5, price: F64 = 0.0) -> World {
  World { ..World.new([100.0], jobs, Settings { max_age: 5s, gain }, price), lag }
}

// Its two jobs start at their fair rates of 25 and 75.
pub fn settled_disk(habit: Habit = :steady) -> World {
  disk_for([Job { habit }, Job { habit, weight: 3.0 }], price: 0.04)
}
