// A simulated system whose jobs run at the rates that they're given. It only uses the package's
// public calls. Resources and flows are named by their positions.
import congestion { Controller, Report, Settings }
import random
import ./jobs { Habit, Job, with_noise }

pub const usual = Settings { max_age: 10s }

type Period = Int where it >= 1

pub data World {
  controller: Controller,
  jobs: List<Job> = [],
  capacities: List<F64>,
  // The resource whose true loads are returned.
  watched: Size = 0,
  // Load on each resource that isn't from any flow, and doesn't respond to prices.
  foreground: F64 = 0.0,
  foreground_habit: Habit = :steady,
  // How many updates it takes for a new rate to show in the reports.
  lag: Size = 0,
  // The jobs only look up their rates once in this many updates.
  poll_period: Period = 1,
  // The largest error in a measured load, as a fraction of it.
  noise: F64 = 0.0,
  rng: random.Rng = random.new(1),
  updates: Int = 0,
  past_loads: Deque<List<F64>> = Deque(),
  now: MonotonicTime = MonotonicTime.distant_past() + 24h,
}

pub fn World.new(
  capacities: [F64],
  jobs: [Job],
  settings: Settings = usual,
  price: F64 = 0.0,
) -> World {
  var world = World { controller: Controller.new(settings), capacities }
  for resource in 0..capacities.size { world.controller.add_resource("{resource}", price) }
  for job in jobs { world.add(job) }
  world
}

pub fn World.add(edit self, job: Job) {
  @controller.set_flow("{@jobs.size}", job.flow())
  @jobs.push(job)
}

pub fn World.remove_last_job(edit self) {
  _ = @jobs.pop()
  @controller.remove_flow("{@jobs.size}")
}

pub fn World.rate(self, job: Int = 0) -> F64 { @controller.rate("{job}") }

pub fn World.rates(self) -> List<F64> { List.filled_by(@jobs.size, job => @rate(job)) }

pub fn World.price(self, resource: Int = 0) -> F64 { @controller.price("{resource}") }

// Runs the jobs for a second, and returns each resource's load.
fn World.work(edit self) -> List<F64> {
  if @updates % @poll_period != 0 { return @past_loads[@past_loads.size - 1] }
  foreground = @foreground_habit.work(@foreground, @updates, edit @rng)
  var loads = List.filled(@capacities.size, foreground)
  for at in 0..@jobs.size {
    rate = @rate(at)
    load = @jobs[at].habit.work(rate, @updates, edit @rng)
    for resource in @jobs[at].resources { loads[resource] += load }
  }

  loads
}

// Runs for a second, reports on every resource and updates, and returns the true load. The reports
// can be made to give a wrong one.
pub fn World.step(edit self, wrong_load: F64? = none) -> ignorable F64 {
  loads = @work()
  watched_load = loads[@watched]
  @past_loads.push_back(loads)
  while @past_loads.size > @lag + 1 { _ = @past_loads.pop_front() }

  @updates += 1
  @now += 1s
  for resource, true_load in @past_loads[0] {
    load = wrong_load else with_noise(true_load, @noise, edit @rng)
    report = Report { load, capacity: @capacities[resource], measured_at: @now }
    @controller.report("{resource}", report)
  }

  @controller.update(@now)
  watched_load
}

// Makes this many steps, and returns the mean load.
pub fn World.run(edit self, updates: Int) -> ignorable F64 {
  var total = 0.0
  for _ in 0..updates { total += @step() }
  total / F64(updates)
}

// Makes the reports from the next one through the last, with this capacity for the first resource.
// Returns the load in each.
pub fn World.run_through(edit self, last: Int, capacity: F64) -> ignorable List<F64> {
  @capacities[0] = capacity
  var loads = List<F64>()
  while @updates <= last { loads.push(@step()) }
  loads
}

// Whether every rate is near the expected one, after each of the next updates.
pub fn World.stays_at(
  edit self,
  expected: [F64],
  tolerance: F64 = 0.01,
  updates: Int = 50,
) -> Bool {
  for _ in 0..updates {
    @step()
    for at, rate in @rates() {
      if not (rate - expected[at]).abs() <= tolerance * expected[at] { return false }
    }
  }

  true
}

pub fn is_close(actual: F64, expected: F64) -> Bool { actual.is_near(expected, 1e-6 * expected) }
