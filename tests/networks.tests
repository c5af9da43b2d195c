// Compares where the rates settle on generated networks with what a slow solver finds.
import random
import ./jobs { Job, job_on }
import ./world { World }

// The rates that maximize the sum of weight * ln(rate). It sets one price at a time, by bisection,
// to the least at which that resource's flows fit, and goes round until no price changes.
fn fair_rates(capacities: [F64], jobs: [Job]) -> List<F64> {
  var prices = List.filled(capacities.size, 0.0), has_changed = true
  while has_changed {
    has_changed = false
    for resource, capacity in capacities {
      before = prices[resource]
      var low = 0.0, high = 1e3
      for _ in 0..60 {
        prices[resource] = (low + high) / 2.0
        var load = 0.0
        for job in jobs {
          if job.resources.has(resource) { load += best_rate(job, prices) }
        }

        if load > capacity { low = prices[resource] } else { high = prices[resource] }
      }

      if (prices[resource] - before).abs() > 1e-9 { has_changed = true }
    }
  }

  jobs.map(job => best_rate(job, prices))
}

fn best_rate(job: Job, prices: [F64]) -> F64 {
  var cost = 0.0
  for resource in job.resources { cost += prices[resource] }
  max(job.min_rate, min(job.max_rate, job.weight / cost))
}

// These all have room for ten flows at their minimums, so there are always fair rates.
fn random_capacities(edit rng: random.Rng, count: Size) -> List<F64> {
  List.filled_by(count, _ => 10.0 + 190.0 * rng.float())
}

fn random_job(edit rng: random.Rng, resource_count: Size) -> Job {
  var resources = List.filled_by(resource_count, at => at)
  rng.shuffle(edit resources)
  job_on(
    resources.first_items(1 + rng.below(4)),
    weight: [1.0, 1.0, 2.0, 5.0, 100.0][rng.below(5)],
    min_rate: [0.0, 0.0, 0.5][rng.below(3)],
    max_rate: [5.0, 20.0, 100.0, 1e4][rng.below(4)],
  )
}

fn random_world(edit rng: random.Rng) -> World {
  resource_count = 1 + rng.below(6)
  job_count = 1 + rng.below(10)
  jobs = List.filled_by(job_count, _ => random_job(edit rng, resource_count))
  var world = World.new(random_capacities(edit rng, resource_count), jobs)
  world.lag = rng.below(5)
  world
}

// Runs until the rates stay within 1% of the fair ones, or until the updates run out.
fn settles_within(edit world: World, updates: Int, hold: Int = 50) -> Bool {
  fair = fair_rates(world.capacities, world.jobs)
  deadline = world.now + 1s * updates
  while world.now <= deadline {
    if world.stays_at(fair, updates: hold) { return true }
  }

  false
}

// The deadline is long because a few networks have capacities that nearly tie. Their prices only
// have a tiny excess to go by, and take thousands of updates to share out the cost.
test "a network settles at its fair rates, and again when its capacities change" (seed: u32) {
  set_time_limit(120s)
  var rng = random.new(seed), world = random_world(edit rng)
  expect settles_within(edit world, 100_000, hold: 500)
  world.capacities = random_capacities(edit rng, world.capacities.size)
  expect settles_within(edit world, 100_000, hold: 500)
}

// A swinging rate can rest near the fair one for a long time, so this watches for far longer than a
// swing lasts.
test "a network stays settled under a lag that's too long for its patience" (seed: u32) {
  set_time_limit(120s)
  var rng = random.new(seed), world = random_world(edit rng)
  world.lag = 5 + rng.below(36)
  expect settles_within(edit world, 25_000 * world.lag, hold: 100 * world.lag)
}

test "nine networks in ten settle within 100 updates" {
  set_time_limit(120s)
  var rng = random.new(1), settled = 0
  for _ in 0..200 {
    var world = random_world(edit rng)
    if settles_within(edit world, 100) { settled += 1 }
  }

  expect settled >= 180
}

test "a network that takes over 500 updates still gets there" {
  var rng = random.new(633), world = random_world(edit rng)
  world.run(500)
  expect settles_within(edit world, 5000)
}

test "a network settles at its fair rates under limits that leave room for them" (seed: u32) {
  set_time_limit(120s)
  var rng = random.new(seed), world = random_world(edit rng)
  fair = fair_rates(world.capacities, world.jobs)
  for resource in 0..world.capacities.size {
    var total = 0.0
    for at, job in world.jobs {
      if job.resources.has(resource) { total += fair[at] }
    }

    if rng.below(4) > 0 {
      world.controller.set_limit("{resource}", total * [1.02, 1.2, 3.0][rng.below(3)])
    }
  }

  expect settles_within(edit world, 100_000, hold: 500)
}

// README.md says to leave more room than this. No price may rise on resources 1 and 2, which have
// room.
test "a limit can keep flows from their fair rates by preventing the overloads that lead there" {
  jobs = [
    job_on([0, 1, 2]),
    job_on([0, 1, 3]),
    job_on([0, 2, 4]),
    job_on([3], 25.0),
    job_on([4], 25.0),
  ]
  var world = World.new([1e3, 100.0, 100.0, 1e3, 1e3], jobs)
  fair = fair_rates(world.capacities, jobs)
  expect fair[0].is_near(69.7, 0.1) and fair[..3].sum() < 131.0

  world.controller.set_limit("0", 135.0)
  for _ in 0..200 {
    world.run(1)
    expect world.controller.granted("1") < 100.0 and world.controller.granted("2") < 100.0
  }

  expect world.stays_at([58.1, 38.5, 38.5, 961.5, 961.5])
  world.controller.set_limit("0", 150.0)
  expect settles_within(edit world, 200)
}
