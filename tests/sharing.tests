// Makes generated runs of calls, and compares the rates with what a slow model of the limits gives.
import congestion { Controller, Flow, Report, Settings }
import math
import random

const resources: List<Text> = ["link", "disk", "tape", "cache"]

// The numbers that a run draws from.
data Menu { weights: List<F64>, minimums: List<F64>, maximums: List<F64>, limits: List<F64> }

// These are round, so that there are many ties.
const ordinary = Menu {
  weights: [1.0, 1.0, 2.0, 3.0, 0.125, 49.0],
  minimums: [0.0, 0.0, 0.0, 0.0, 5.0, 60.0],
  maximums: [0.0, 5.0, 30.0, 1e3, 1e3, 1e9],
  limits: [0.0, 10.0, 30.0, 60.0, 65.0, 120.0, 120.0, 1500.0],
}

const extreme = Menu {
  weights: [5e-324, 1e-300, 1e-17, 1.0, 3.0, 1e17, F64.max_value(), F64.max_value()],
  minimums: [0.0, 0.0, 0.0, 0.0, 0.0, 5e-324, 1e-20, 7.0, 1e20, F64.max_value()],
  maximums: [5e-324, 1e-20, 10.0, 1e20, F64.max_value(), F64.max_value()],
  limits: [0.0, 1.5e-323, 1e-300, 1e-19, 10.0, 10.0, 3e20, F64.max_value()],
}

// A controller, and what it has been told.
data Run {
  controller: Controller,
  menu: Menu,
  rng: random.Rng,
  flows: Map<Text, Flow> = Map(),
  limits: Map<Text, F64> = Map(),
  now: MonotonicTime = MonotonicTime.distant_past(),
}

fn Run.new(menu: Menu, seed: u32) -> Run {
  var controller = Controller.new(Settings { max_age: 5s })
  for resource in resources { controller.add_resource(resource) }
  Run { controller, menu, rng: random.new(seed) }
}

fn Run.pick(edit self, numbers: [F64]) -> F64 { numbers[@rng.below(numbers.size)] }

fn Run.some_flow(edit self) -> Flow {
  if @flows.size > 0 and @rng.below(4) == 0 { return @flows.value_at(@rng.below(@flows.size)) }
  min_rate = @pick(@menu.minimums)
  Flow {
    resources: resources.filter(_ => @rng.below(5) < 2),
    weight: @pick(@menu.weights),
    min_rate,
    max_rate: max(min_rate, @pick(@menu.maximums)),
  }
}

// Declares, replaces or removes a flow, or sets or clears a limit.
fn Run.change(edit self) {
  name = "{@rng.below(8)}"
  resource = resources[@rng.below(resources.size)]
  match @rng.below(10) {
    0..=3 => {
      @flows[name] = @some_flow()
      @controller.set_flow(name, @flows[name])
    }
    4..=5 => if @flows.swap_remove(name) is not none { @controller.remove_flow(name) }
    6..=7 => {
      @limits[resource] = @pick(@menu.limits)
      @controller.set_limit(resource, @limits[resource])
    }
    else => {
      @limits.swap_remove(resource)
      @controller.clear_limit(resource)
    }
  }
}

// Reports on some of the resources, and updates.
fn Run.update(edit self) {
  @now += 1s
  for resource in resources {
    report = Report { load: @pick([0.0, 0.9, 1.1, 1e6]), capacity: 1.0, measured_at: @now }
    if @rng.below(4) == 0 { @controller.report(resource, report) }
  }

  @controller.update(@now)
}

fn Run.priced_rate(self, flow: Flow) -> F64 {
  var cost = 0.0
  for resource in flow.resources.sorted() { cost += @controller.price(resource) }
  max(flow.min_rate, min(flow.max_rate, flow.weight / cost))
}

// The flow's rate at this level, given the levels at which some of the limits have been used up.
fn Run.model_rate(self, flow: Flow, level: F64, stops: Map<Text, F64>) -> F64 {
  own_level = flow.resources.filter_map(resource => stops.get(resource)).min() else level
  max(flow.min_rate, min(flow.weight * own_level, @priced_rate(flow)))
}

// Finds by bisection where each limit would be used up, stops the first, and goes round again.
fn Run.model_stops(self) -> Map<Text, F64> {
  var stops = Map<Text, F64>()
  loop {
    var next = List<(F64, Text)>()
    for resource, limit in @limits {
      if stops.has(resource) { continue }
      users = @flows.values().filter(flow => flow.resources.has(resource))
      var low = 0.0, high = 1e5
      for _ in 0..100 {
        middle = (low + high) / 2.0
        total = users.sum(flow => @model_rate(flow, middle, stops))
        if total < limit { low = middle } else { high = middle }
      }

      // The level never goes back.
      if high < 1e5 {
        next.push((max(high, stops.values().max() else 0.0), resource))
      }
    }

    lowest = next.map(stop => stop.0).min() else return stops
    for (level, resource) in next {
      if is_tie(level, lowest) { stops[resource] = level }
    }
  }
}

fn is_tie(level: F64, lowest: F64) -> Bool { level.is_near(lowest, 1e-9 * lowest + 1e-12) }

fn Run.check_shares(self) {
  stops = @model_stops()
  for name, flow in @flows {
    expected = @model_rate(flow, F64.infinity(), stops)
    expect @controller.rate(name).is_near(expected, 1e-7 * expected + 1e-12)
    if expected < 0.999999 * @priced_rate(flow) {
      full = flow.resources.filter(resource => stops.has(resource)).sorted()
      lowest = full.map(resource => stops[resource]).min() else panic("something stopped it")
      first = full.first_where(resource => is_tie(stops[resource], lowest))
      expect @controller.held_by(name) == first
    }
  }
}

test "after an update, each flow has its share, and is held by the limit that stopped it" (
  seed: u32,
) {
  set_time_limit(120s)
  var run = Run.new(ordinary, seed)
  for _ in 0..20 {
    for _ in 0..run.rng.below(8) { run.change() }
    run.update()
    run.check_shares()
  }
}

fn Run.check_resources(self) {
  for resource in resources {
    users = @flows.filter((_, flow) => flow.resources.has(resource))
    total = math.exact_sum(users.map((name, _) => @controller.rate(name)))
    expect @controller.granted(resource) == total
    expect @controller.limit(resource) == @limits.get(resource)
    if @limits.get(resource) is some(limit) {
      expect total <= 1.000001 * max(limit, users.values().sum(flow => flow.min_rate))
    }
  }
}

fn Run.check_flows(self) {
  for name, flow in @flows {
    rate = @controller.rate(name)
    expect flow.min_rate <= rate <= @priced_rate(flow)
    holder = @controller.held_by(name)
    expect (holder is none) == (rate == @priced_rate(flow))
    if holder is some(resource) {
      expect flow.resources.has(resource) and @limits.has(resource)
    }

    for other, twin in @flows {
      if twin == flow { expect @controller.rate(other) == rate }
    }
  }
}

test "the rules hold after every call" (seed: u32) {
  set_time_limit(120s)
  var run = Run.new(each(ordinary, extreme), seed)
  for _ in 0..100 {
    if run.rng.below(5) == 0 { run.update() } else { run.change() }
    run.check_resources()
    run.check_flows()
  }
}

fn Run.has_room(self, resource: Str) -> Bool {
  limit = @limits.get(resource) else return true
  @flows.values().filter(flow => flow.resources.has(resource)).sum(flow => flow.min_rate) < limit
}

test "a new flow starts without waiting, if the minimums leave room" (seed: u32) {
  set_time_limit(120s)
  var run = Run.new(ordinary, seed)
  for _ in 0..50 {
    if run.rng.below(3) == 0 { run.update() } else { run.change() }
    flow = Flow { ..run.some_flow(), min_rate: 0.0, max_rate: 1e3 }
    var trial = copy run.controller
    trial.set_flow("new", flow)
    expect (trial.rate("new") > 0.0) == flow.resources.all(resource => run.has_room(resource))
  }
}

test "after an update, a limit that holds a flow is used up, however extreme the numbers" (
  seed: u32,
) {
  set_time_limit(120s)
  var run = Run.new(extreme, seed)
  for _ in 0..50 {
    run.change()
    run.update()
    for name, _ in run.flows {
      resource = run.controller.held_by(name) else continue
      least = 0.999999 * run.limits[resource] - F64.smallest_normal()
      expect run.controller.granted(resource) >= least
    }
  }
}
