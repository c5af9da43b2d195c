// Checks which way each price moves against the rule, on small networks whose resources keep going
// down. It finds whether a lower price would speed a flow up by trying some.
import congestion { Controller, Flow, Report, Settings }

type Name = disk | link | cache
type Route = List<Name> where it.size <= 3

table Bounds | min_rate: F64 | max_rate: F64 {
  wide       | 0.0           | 1e3
  capped     | 0.0           | 12.0
  floored    | 21.0          | 1e3
  fixed      | 5.0           | 5.0
  paused     | 0.0           | 0.0
}

table News    | load: F64 | capacity: F64 | is_stale: Bool {
  spare       | 40.0      | 100.0         | false
  down        | 40.0      | 0.0           | false
  idle        | 0.0       | 100.0         | false
  over        | 150.0     | 100.0         | false
  stale_down  | 40.0      | 0.0           | true
  stale_spare | 40.0      | 100.0         | true
}

data Job { route: Route, bounds: Bounds }
type Jobs = List<Job> where it.size <= 4
type Rounds = List<[News; 3]> where it.size <= 12
data Network { jobs: Jobs, limited: Name? }

fn Network.at(self, prices: [F64], now: MonotonicTime) -> Controller {
  var controller = Controller.new(Settings { max_age: 5s })
  for resource in Name.all {
    controller.add_resource(resource.name, prices[Int(resource)])
  }

  if @limited is some(resource) { controller.set_limit(resource.name, 7.3) }
  for at, job in @jobs {
    resources = job.route.map(resource => "{resource.name}")
    controller.set_flow("{at}", Flow {
      resources,
      min_rate: job.bounds.min_rate,
      max_rate: job.bounds.max_rate,
    })
  }

  controller.update(now)
  controller
}

fn Network.is_room_kept(
  self,
  resource: Name,
  out: [Name],
  prices: [F64],
  now: MonotonicTime,
) -> Bool {
  var has_stopped_job = false
  for at, job in @jobs {
    if not job.route.has(resource) { continue }
    if job.route.any(other => other != resource and out.has(other)) { has_stopped_job = true }
    if job.route.any(other => out.has(other)) { continue }

    for fraction in [0.99999, 0.99, 0.0] {
      var lower = copy prices
      lower[Int(resource)] *= fraction
      if @at(lower, now).rate("{at}") > @at(prices, now).rate("{at}") + 1e-9 { return false }
    }
  }

  has_stopped_job
}

test "spare capacity lowers a price unless an outage elsewhere has made room that nobody can use" (
  network: Network,
  rounds: Rounds,
) {
  set_time_limit(120s)
  var now = MonotonicTime.distant_past() + 24h, prices = List.filled(3, 0.04)
  var controller = network.at(prices, now)
  var was_down = [false; 3], last_up_prices = List<F64?>.filled(3, none)
  for round in rounds {
    now += 10s
    for at, news in round {
      measured_at = if news.is_stale { now - 9s } else { now }
      controller.report(Name.all[at].name, Report {
        load: news.load,
        capacity: news.capacity,
        measured_at,
      })
    }

    controller.update(now)
    before = copy prices
    out = Name.all.filter(resource => was_down[Int(resource)] or round[Int(resource)] is :down)
    for at, resource in Name.all {
      news = round[at]
      prices[at] = controller.price(resource.name)
      if news.is_stale {
        expect prices[at] == before[at]
        continue
      }

      if news.load > news.capacity {
        can_slow = network.jobs.any(job => job.route.has(resource) and job.bounds is :wide)
        expect prices[at] > before[at] or (prices[at] == before[at] and not can_slow)
      } else if network.is_room_kept(resource, out, before, now) {
        expect prices[at] == min(before[at], last_up_prices[at] else before[at])
      } else {
        expect prices[at] < before[at] or prices[at] == 0.0
      }

      was_down[at] = news is :down
      if not was_down[at] { last_up_prices[at] = prices[at] }
    }
  }
}
