// A simulated system whose flows run at the rates that they're given. It only uses the package's
// public calls.
import congestion { Controller, Flow, Report, Settings }
import random

pub const usual = Settings { max_age: 10s }

type Period = Int where it >= 1

pub data World {
  controller: Controller,
  flows: List<Flow>,
  capacities: List<F64>,
  // Load on each resource that isn't from any flow, and doesn't respond to prices.
  foreground: F64 = 0.0,
  // How many updates it takes for a new rate to show in the reports.
  lag: Size = 0,
  // The jobs only look up their rates once in this many updates.
  poll_period: Period = 1,
  // The largest error in a measured load, as a fraction of it.
  noise: F64 = 0.0,
  rng: random.Rng = random.new(1),
  updates: Int = 0,
  past_loads: Deque<List<F64>> = Deque(),
  now: MonotonicTime = MonotonicTime.distant_past(),
}

// Resources and flows are named by their positions.
pub fn World.new(capacities: [F64], flows: [Flow], settings: Settings = usual) -> World {
  var controller = Controller.new(settings)
  for resource in 0..capacities.size { controller.add_resource("{resource}") }
  for at, flow in flows { controller.set_flow("{at}", flow) }
  World { controller, flows, capacities }
}

pub fn flow(resources: [Int], weight: F64 = 1.0, min_rate: F64 = 0.0, max_rate: F64 = 1e3) -> Flow {
  Flow { resources: resources.map(resource => "{resource}"), weight, min_rate, max_rate }
}

pub fn World.rates(self) -> List<F64> {
  var rates = List<F64>()
  for at in 0..@flows.size { rates.push(@controller.rate("{at}")) }
  rates
}

fn World.loads(self) -> List<F64> {
  var loads = List.filled(@capacities.size, @foreground)
  for at, rate in @rates() {
    for name in @flows[at].resources { loads[name.to_int() else panic("a position")] += rate }
  }

  loads
}

// Measures every resource and updates the prices, this many times.
pub fn World.run(edit self, updates: Int) {
  for _ in 0..updates {
    @now += 1s
    are_rates_held = @updates % @poll_period != 0
    @updates += 1
    @past_loads.push_back(if are_rates_held { @past_loads[@past_loads.size - 1] } else { @loads() })
    while @past_loads.size > @lag + 1 { _ = @past_loads.pop_front() }
    for resource, true_load in @past_loads[0] {
      load = true_load * (1.0 + @noise * (2.0 * @rng.float() - 1.0))
      report = Report { load, capacity: @capacities[resource], measured_at: @now }
      @controller.report("{resource}", report)
    }

    @controller.update(@now)
  }
}

// Whether every rate is near the expected one, after each of the next updates.
pub fn World.stays_at(
  edit self,
  expected: [F64],
  tolerance: F64 = 0.01,
  updates: Int = 50,
) -> Bool {
  for _ in 0..updates {
    @run(1)
    for at, rate in @rates() {
      if not (rate - expected[at]).abs() <= tolerance * expected[at] { return false }
    }
  }

  true
}

pub fn is_close(actual: F64, expected: F64) -> Bool { actual.is_near(expected, 1e-6 * expected) }
