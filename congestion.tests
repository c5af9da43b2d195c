const usual = Settings { max_age: 10s }

fn each_bad_number() -> F64 { each(-1.0, F64.nan(), F64.infinity(), -F64.infinity()) }

// The disk costs 0.5, the link costs 1.5, and the cache is free.
fn priced() -> Controller {
  var controller = Controller.new(usual)
  controller.add_resource("disk", 0.5)
  controller.add_resource("link", 1.5)
  controller.add_resource("cache")
  controller
}

fn rate_of(flow: Flow) -> F64 {
  var controller = priced()
  controller.set_flow("job", flow)
  controller.rate("job")
}

test "a flow's rate is its weight over the sum of its resources' prices" {
  expect rate_of(Flow { resources: ["disk"], max_rate: 99.0 }) == 2.0
  expect rate_of(Flow { resources: ["disk", "link", "cache"], weight: 6.0, max_rate: 99.0 }) == 3.0
}

test "a flow's bounds win over the prices" {
  expect rate_of(Flow { resources: ["disk"], max_rate: 1.5 }) == 1.5
  expect rate_of(Flow { resources: ["disk"], min_rate: 7.0, max_rate: 99.0 }) == 7.0
  expect rate_of(Flow { resources: ["disk"], max_rate: 0.0 }) == 0.0
}

test "a flow that pays nothing gets its maximum rate" {
  expect rate_of(Flow { resources: ["cache"], max_rate: 99.0 }) == 99.0
  expect rate_of(Flow { resources: [], max_rate: 99.0 }) == 99.0
}

test "a resource that's listed twice is paid for once" {
  expect rate_of(Flow { resources: ["disk", "cache", "disk"], max_rate: 99.0 }) == 2.0
}

test "the order of a flow's resources doesn't change even the last bit of its rate" {
  expect 0.1 + 0.2 + 0.3 != 0.3 + 0.2 + 0.1

  var controller = Controller.new(usual)
  for (name, price) in [("a", 0.1), ("b", 0.2), ("c", 0.3)] { controller.add_resource(name, price) }
  controller.set_flow("forward", Flow { resources: ["a", "b", "c"], max_rate: 99.0 })
  controller.set_flow("backward", Flow { resources: ["c", "b", "a"], max_rate: 99.0 })
  expect controller.rate("forward") == controller.rate("backward")
}

test "setting a flow again replaces it" {
  var controller = priced()
  controller.set_flow("job", Flow { resources: ["link"], max_rate: 99.0 })
  controller.set_flow("job", Flow { resources: ["disk"], weight: 2.0, max_rate: 99.0 })
  expect controller.rate("job") == 4.0
}

test "a flow with a bad number is refused" {
  bad = each_bad_number()
  good = Flow { resources: ["disk"], max_rate: 9.0 }
  expect rate_of(Flow { ..good, weight: bad }) fails :bad_weight
  expect rate_of(Flow { ..good, weight: 0.0 }) fails :bad_weight
  expect rate_of(Flow { ..good, min_rate: bad }) fails :bad_bounds
  expect rate_of(Flow { ..good, max_rate: bad }) fails :bad_bounds
  expect rate_of(Flow { ..good, min_rate: 10.0 }) fails :bad_bounds
}

test "a resource with a bad price or a name that's taken is refused" {
  bad = each_bad_number()
  var controller = priced()
  expect controller.add_resource("tape", bad) fails :bad_price
  expect controller.add_resource("disk") fails :duplicate_resource("disk")
  expect controller.price("disk") == 0.5
}

test "a name that wasn't declared is refused" {
  expect rate_of(Flow { resources: ["disk", "tape"], max_rate: 9.0 }) fails :unknown_resource(
    "tape"
  )
  expect priced().price("tape") fails :unknown_resource("tape")
  expect priced().is_stale("tape", at(0s)) fails :unknown_resource("tape")
  expect priced().rate("job") fails :unknown_flow("job")
  expect priced().bottleneck("job") fails :unknown_flow("job")
}

fn bottleneck_of(resources: List<Text>) -> Text? {
  var controller = priced()
  controller.add_resource("tape", 1.5)
  controller.set_flow("job", Flow { resources, max_rate: 99.0 })
  controller.bottleneck("job")
}

test "a flow's bottleneck is the most expensive of its own resources" {
  expect bottleneck_of(["disk", "link", "cache"]) == "link"
  expect bottleneck_of(["cache", "disk"]) == "disk"
}

test "a flow that pays nothing has no bottleneck" {
  expect bottleneck_of(["cache"]) is none
  expect bottleneck_of([]) is none
}

test "a tie between bottlenecks goes to the name that sorts first" {
  expect bottleneck_of(["tape", "link"]) == "link"
  expect bottleneck_of(["link", "tape"]) == "link"
}

// A disk at this price, with one flow that gets its maximum at 0.01 and its minimum at 4.
fn disk_at(price: F64, settings: Settings = usual) -> Controller {
  var controller = Controller.new(settings)
  controller.add_resource("disk", price)
  controller.set_flow("job", Flow { resources: ["disk"], min_rate: 0.25, max_rate: 100.0 })
  controller
}

fn at(time: Duration) -> MonotonicTime { MonotonicTime.distant_past() + 24h + time }

fn overloaded(time: Duration) -> Report {
  Report { load: 100.0, capacity: 50.0, measured_at: at(time) }
}

fn idle(time: Duration) -> Report { Report { load: 0.0, capacity: 50.0, measured_at: at(time) } }

// Reports on the disk a second after the last report that was used, updates, and returns its new
// price.
fn Controller.step(edit self, load: F64, capacity: F64) -> F64 {
  now = (@resources["disk"].inbox.applied?.measured_at else at(0s)) + 1s
  @report("disk", Report { load, capacity, measured_at: now })
  @update(now)
  @price("disk")
}

fn price_after(price: F64, load: F64, capacity: F64) -> F64 {
  var controller = disk_at(price)
  controller.step(load, capacity)
}

test "a price moves with the excess demand" {
  expect price_after(1.0, 100.0, 50.0) == 1.25
  expect price_after(1.0, 50.0, 100.0) == 0.75
  expect price_after(1.0, 100.0, 100.0) == 1.0
  expect price_after(1.0, 0.0, 0.0) == 1.0
  expect price_after(1.0, 5.0, each(0.0, -0.0)) == 1.5
  expect price_after(1.0, 0.0, 5.0) == 0.5
}

test "a price leaves zero by a step that suits its flow, and comes back to exactly zero" {
  expect price_after(0.0, 100.0, 50.0) == 0.0025
  expect price_after(0.001, 0.0, 50.0) == 0.0
  expect price_after(0.0, 0.0, 50.0) == 0.0
}

test "an overloaded price stops where its flow is at its minimum, but doesn't fall to get there" {
  expect price_after(3.5, 100.0, 1.0) == 4.0
  expect price_after(9.0, 100.0, 1.0) == 9.0
}

test "with several flows, it stops where the last of them is at its minimum" {
  var controller = disk_at(1.0)
  controller.set_flow("other", Flow { resources: ["disk"], min_rate: 0.125, max_rate: 100.0 })
  for _ in 0..50 { _ = controller.step(1.0, 0.0) }
  expect controller.price("disk") == 8.0
}

test "a flow whose rate is fixed still raises an overloaded price, and has a bottleneck" {
  var controller = disk_at(0.0, Settings { max_age: 5s })
  controller.set_flow("job", Flow { resources: ["disk"], min_rate: 10.0, max_rate: 10.0 })
  for price in [0.025, 0.05, 0.075, 0.1, 0.1] {
    expect controller.step(200.0, 100.0).is_near(price, 1e-6 * price)
    expect controller.rate("job") == 10.0 and controller.bottleneck("job") == "disk"
  }
}

test "the gain scales a step, up to half of the price" {
  var gentle = disk_at(1.0, Settings { ..usual, gain: 0.125 })
  var eager = disk_at(1.0, Settings { ..usual, gain: 1.0 })
  expect gentle.step(100.0, 50.0) == 1.0625
  expect eager.step(0.0, 50.0) == 0.5
}

test "only the latest report counts, and only once" {
  var controller = disk_at(1.0)
  controller.report("disk", idle(0s))
  expect controller.price("disk") == 1.0
  expect controller.step(100.0, 50.0) == 1.25
  controller.update(at(2s))
  expect controller.price("disk") == 1.25
}

test "a flow with no minimum is pushed down to the negligible rate, and no further" {
  var controller = disk_at(1.0, Settings { ..usual, negligible_rate: 0.125 })
  controller.set_flow("job", Flow { resources: ["disk"], max_rate: 100.0 })
  for _ in 0..50 { _ = controller.step(1.0, 0.0) }
  expect controller.rate("job") == 0.125
}

test "a price doesn't rise when it has no flow to slow, but it can still fall" {
  var controller = disk_at(1.0)
  paused = Flow { resources: ["disk"], max_rate: 0.0 }
  elsewhere = Flow { resources: [], max_rate: 9.0 }
  controller.set_flow("job", each(paused, elsewhere))
  expect controller.step(100.0, 50.0) == 1.0
  expect controller.step(0.0, 50.0) < 1.0
}

test "a flow is paused if its maximum is at most the negligible rate" {
  (max_rate, is_paused) = each((0.125, true), (0.126, false))
  var controller = disk_at(1.0, Settings { ..usual, negligible_rate: 0.125 })
  controller.set_flow("job", Flow { resources: ["disk"], max_rate })
  expect (controller.step(100.0, 50.0) == 1.0) == is_paused
}

test "a bad report is refused, and doesn't replace a good one" {
  bad = each_bad_number()
  var controller = disk_at(1.0)
  good = overloaded(0s)
  controller.report("disk", good)
  expect controller.report("disk", Report { ..good, load: bad }) fails :bad_report
  expect controller.report("disk", Report { ..good, capacity: bad }) fails :bad_report
  expect controller.report("tape", good) fails :unknown_resource("tape")
  controller.update(at(2s))
  expect controller.price("disk") == 1.25
}

test "a bad setting is refused" {
  bad = each_bad_number()
  expect Controller.new(Settings { max_age: -1us }) fails :bad_max_age
  expect Controller.new(Settings { ..usual, patience: 0 }) fails :bad_patience
  expect Controller.new(Settings { ..usual, gain: bad }) fails :bad_gain
  expect Controller.new(Settings { ..usual, gain: each(0.0, 1.5) }) fails :bad_gain
  expect Controller.new(Settings { ..usual, negligible_rate: bad }) fails :bad_negligible_rate
  expect Controller.new(Settings { ..usual, negligible_rate: 0.0 }) fails :bad_negligible_rate
}

test "a resource with a stale report keeps its last price, and its flows keep their rates" {
  var controller = disk_at(0.5)
  controller.report("disk", each(overloaded(0s), idle(0s)))
  controller.update(at(10s + 1us))
  expect controller.price("disk") == 0.5 and controller.rate("job") == 2.0
}

test "a report is fresh until it's older than max_age" {
  var controller = disk_at(1.0)
  expect controller.is_stale("disk", at(0s))
  controller.report("disk", overloaded(0s))
  controller.update(at(10s))
  expect controller.price("disk") == 1.25
  expect not controller.is_stale("disk", at(10s))
  expect controller.is_stale("disk", at(10s + 1us))
}

test "a stale resource doesn't hold up the others" {
  var controller = priced()
  controller.set_flow("job", Flow { resources: ["disk", "link"], max_rate: 99.0 })
  controller.report("disk", overloaded(0s))
  controller.report("link", overloaded(60s))
  controller.update(at(60s))
  expect controller.price("disk") == 0.5 and controller.price("link") == 1.875
}

test "a report of an idle past can't undo a later overload" {
  var controller = disk_at(1.0)
  expect controller.report("disk", overloaded(5s))
  if each(false, true) { controller.update(at(5s)) }
  expect not controller.report("disk", idle(each(4s, 5s)))
  controller.update(at(6s))
  expect controller.price("disk") == 1.25
}

test "a measurement that's reported again doesn't move the price again" {
  var controller = disk_at(1.0)
  for second in 0..5 {
    controller.report("disk", overloaded(0s))
    controller.update(at(1s * second))
  }

  expect controller.price("disk") == 1.25
}

test "a report from the far future moves nothing, and doesn't shut out the ones after it" {
  var controller = disk_at(1.0)
  controller.report("disk", Report { ..idle(0s), measured_at: MonotonicTime.distant_future() })
  controller.update(at(0s))
  expect controller.price("disk") == 1.0 and controller.is_stale("disk", at(0s))
  controller.report("disk", overloaded(1s))
  controller.update(at(1s))
  expect controller.price("disk") == 1.25
}

test "a report from the far future does no harm, though no update has dropped it yet" {
  var controller = disk_at(1.0, Settings { max_age: 5s })
  expect controller.report("disk", overloaded(1s))
  controller.report("disk", idle(99_999s))
  if each(false, true) { expect controller.report("disk", overloaded(1.5s)) }
  expect not controller.is_stale("disk", at(2s))
  controller.update(at(2s))
  expect controller.price("disk") == 1.25 and not controller.is_stale("disk", at(2s))
}

test "a busy reporter whose clock is wrong doesn't crowd out one whose clock is right" {
  var controller = disk_at(1.0)
  turn = each(0, 50, 99)
  for count in 0..100 {
    if count == turn { expect controller.report("disk", overloaded(1s)) }
    controller.report("disk", idle(1h + 1s * count))
  }

  controller.update(at(2s))
  expect controller.price("disk") == 1.25
}

test "a report isn't lost to a run of later ones that ends too far ahead" {
  var controller = disk_at(1.0, Settings { max_age: 5s })
  for time in each([1s, 5s, 9s], [5s, 1s, 9s]) { controller.report("disk", overloaded(time)) }
  expect not controller.is_stale("disk", at(2s))
  controller.update(at(2s))
  expect controller.price("disk") == 1.25
}

test "a clock that's just over max_age ahead doesn't hide an overload that a true one reports" {
  var controller = disk_at(1.0, Settings { max_age: 5s })
  for second in 1..=30 {
    time = 1s * second
    controller.report("disk", overloaded(time + 5.2s))
    controller.report("disk", overloaded(time + 0.5s))
    if second % 3 == 0 {
      controller.report("disk", overloaded(time + 0.9s + 5.2s))
      controller.update(at(time + 0.9s))
    }
  }

  expect controller.price("disk") == 4.0
}

test "a report outlasts seven wrong clocks that each report many times" {
  var controller = disk_at(1.0)
  turn = each(0, 1, 15, 29)
  for count in 0..30 {
    if count == turn { expect controller.report("disk", overloaded(1s)) }
    for hours in 1..=7 { controller.report("disk", idle(1h * hours + 1s * count)) }
  }

  controller.update(at(2s))
  expect controller.price("disk") == 1.25
}

test "a report outlasts seven wrong clocks, and gets in after any number" {
  var controller = disk_at(1.0)
  controller.report("disk", overloaded(1s))
  for hours in 1..=7 { controller.report("disk", idle(1h * hours)) }
  controller.update(at(1s))
  expect controller.price("disk") == 1.25

  for hours in 1..=100 { controller.report("disk", idle(1h * hours)) }
  expect controller.report("disk", overloaded(2s))
  controller.update(at(2s))
  expect controller.price("disk") == 1.5625
}

test "after a long time with no update, the latest report is the one that counts" {
  var controller = disk_at(1.0)
  for hours in 0..100 { controller.report("disk", idle(1h * hours)) }
  controller.report("disk", overloaded(100h))
  for hours in 0..100 { controller.report("disk", idle(1h * hours)) }
  controller.update(at(100h))
  expect controller.price("disk") == 1.25
}

test "a resource can only be removed once no flow uses it" {
  var controller = disk_at(1.0)
  expect controller.remove_resource("disk") fails :resource_in_use("disk")
  expect controller.resource_names() == ["disk"] and controller.flow_names() == ["job"]

  controller.remove_flow("job")
  expect controller.price("disk") == 1.0
  controller.remove_resource("disk")
  expect controller.resource_names().is_empty() and controller.flow_names().is_empty()
  expect controller.remove_flow("job") fails :unknown_flow("job")
  expect controller.remove_resource("disk") fails :unknown_resource("disk")
}

test "removing a resource doesn't mix up the others' flows or reports" {
  var controller = priced()
  controller.set_flow("job", Flow { resources: ["cache"], max_rate: 100.0 })
  controller.report("cache", overloaded(0s))
  controller.remove_resource("disk")
  controller.update(at(0s))
  expect controller.price("cache") == 0.0025 and controller.price("link") == 1.5
}

test "a resource that's removed during an outage and declared again has nothing to go back to" {
  var controller = Controller.new(Settings { max_age: 5s })
  controller.add_resource("disk", 0.04)
  _ = controller.step(100.0, 100.0)
  _ = controller.step(100.0, 0.0)
  controller.remove_resource("disk")
  controller.add_resource("disk", 1.0)
  expect controller.report("disk", Report { load: 100.0, capacity: 100.0, measured_at: at(3s) })
  controller.update(at(3s))
  expect controller.price("disk") == 1.0
}

fn each_extreme() -> F64 { each(5e-324, 1.0, F64.max_value()) }

test "the largest and smallest numbers still give a price that moves and a rate within bounds" {
  max_rate = each(1.0, F64.max_value())
  var controller = disk_at(each(0.0, F64.max_value()))
  controller.add_resource("link", each(0.0, F64.max_value()))
  controller.set_flow("job", Flow { resources: ["disk", "link"], weight: each_extreme(), max_rate })

  amount = each_extreme()
  raised = controller.step(amount, 0.0)
  expect 0.0 < raised <= F64.max_value() and 0.0 <= controller.rate("job") <= max_rate
  lowered = controller.step(0.0, amount)
  expect 0.0 <= lowered < raised and 0.0 <= controller.rate("job") <= max_rate
}

test "a price goes back after an outage, however far apart the two capacities are" {
  (price, old_capacity, new_capacity, expected) = each(
    (0.0, 1e300, 1e-300, 0.0),
    (1e-300, 1e150, 1e-170, 1e20),
    (1e20, 1e-170, 1e170, 1e20),
    (1e20, 1e300, 1e300, 1e20),
  )

  var controller = disk_at(price, Settings { ..usual, negligible_rate: 1e-30 })
  controller.set_flow("job", Flow { resources: ["disk"], max_rate: 100.0 })
  _ = controller.step(old_capacity, old_capacity)
  for _ in 0..200 { _ = controller.step(1.0, 0.0) }
  expect controller.step(0.0, new_capacity).is_near(expected, 1e-6 * expected)
}
