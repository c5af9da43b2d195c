// One simulated disk, whose jobs needn't spread their work evenly over time. It only uses the
// package's public calls.
import congestion { Controller, Flow, Report, Settings }
import random
import ./jobs { Habit, Job }

pub data Disk {
  controller: Controller,
  jobs: List<Job>,
  // A job that isn't declared as a flow, and always works at its maximum.
  foreground: Job? = none,
  capacity: F64 = 100.0,
  // How many updates it takes for a load to show in the reports.
  lag: Size = 0,
  rng: random.Rng = random.new(1),
  updates: Int = 0,
  past_loads: Deque<F64> = Deque(),
  now: MonotonicTime = MonotonicTime.distant_past() + 24h,
}

pub fn Disk.new(jobs: [Job], lag: Size = 0, gain: F64 = 0.5, price: F64 = 0.0) -> Disk {
  var controller = Controller.new(Settings { max_age: 5s, gain })
  controller.add_resource("disk", price)
  var disk = Disk { controller, jobs: [], lag }
  for job in jobs { disk.add(job) }
  disk
}

// The jobs' flows are named by their positions.
pub fn Disk.add(edit self, job: Job) {
  Job { weight, min_rate, max_rate, .. } = job
  @controller.set_flow("{@jobs.size}", Flow { resources: ["disk"], weight, min_rate, max_rate })
  @jobs.push(job)
}

pub fn Disk.remove_last_job(edit self) {
  _ = @jobs.pop()
  @controller.remove_flow("{@jobs.size}")
}

pub fn Disk.rate(self, job: Int = 0) -> F64 { @controller.rate("{job}") }

pub fn Disk.price(self) -> F64 { @controller.price("disk") }

// Runs the jobs for a second, reports and updates, and returns the true load. The report can be
// made to give a wrong one.
pub fn Disk.step(edit self, wrong_load: F64? = none) -> ignorable F64 {
  var load = 0.0
  for at in 0..@jobs.size {
    rate = @rate(at)
    load += @jobs[at].habit.work(rate, @updates, edit @rng)
  }

  if edit @foreground is some(job) { load += job.habit.work(job.max_rate, @updates, edit @rng) }
  @past_loads.push_back(load)
  while @past_loads.size > @lag + 1 { _ = @past_loads.pop_front() }

  @updates += 1
  @now += 1s
  report = Report { load: wrong_load else @past_loads[0], capacity: @capacity, measured_at: @now }
  @controller.report("disk", report)
  @controller.update(@now)
  load
}

// Makes this many steps, and returns the mean load.
pub fn Disk.run(edit self, updates: Int) -> ignorable F64 {
  var total = 0.0
  for _ in 0..updates { total += @step() }
  total / F64(updates)
}

// Makes the reports from the next one through the last, all with this capacity.
pub fn run_through(edit disk: Disk, last: Int, capacity: F64) {
  disk.capacity = capacity
  disk.run(last + 1 - disk.updates)
}

// Its two jobs start at their fair rates of 25 and 75.
pub fn settled_disk(habit: Habit = :steady) -> Disk {
  Disk.new([Job { habit }, Job { habit, weight: 3.0 }], price: 0.04)
}
