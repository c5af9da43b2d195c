// Rules that span several calls, stated in terms of what a user passes in and gets back. This file
// is only here for its proofs, and the package's users can't import it.
import ./congestion { Controller, Flow, Report }
import ./flows { Demand }

// This holds for any controller, so it holds whatever has happened since the flows were declared.
pub proof fn like_flows_get_the_same_rate(
  controller: Controller,
  first_name: Text,
  first: Flow,
  second_name: Text,
  second: Flow,
) {
  require controller.has_flow(first_name, first), controller.has_flow(second_name, second)
  require first.weight == second.weight
  require first.min_rate == second.min_rate, first.max_rate == second.max_rate
  require every resource: Text {
    first.resources.has(resource) == second.resources.has(resource)
  }

  claim controller.rate(first_name) == controller.rate(second_name)

  same_members_sorted(
    controller.route_of(first_name),
    controller.route_of(second_name),
    (a, b) => a < b,
  )
}

// Makes a report and an update, and returns the resource's price before and after them. The report
// decides which way that goes, unless it's dated far ahead or a later one is waiting and is fresh.
pub fn report_and_update(
  edit controller: Controller,
  resource: Text,
  report: Report,
  now: MonotonicTime,
) -> (F64, F64)? {
  spec max_age = (old controller).max_age()
  spec is_latest = report.measured_at - now <= max_age
    and not (old controller).has_later_report(resource, report.measured_at, now)

  claim if succeeds and is_latest and result is some((before, after)) {
    (report.load <= report.capacity or after >= before)
      and (report.load >= report.capacity or after <= before)
      and (now - report.measured_at <= max_age or after == before)
  }

  before = controller.price(resource)
  if not controller.report(resource, report) { return none }
  controller.update(now)
  (before, controller.price(resource))
}

// Whenever `is_stale` says so, the price holds.
pub fn a_stale_resource_keeps_its_price(
  edit controller: Controller,
  resource: Text,
  now: MonotonicTime,
) -> Bool {
  require controller.resource_names().has(resource)

  claim succeeds and result

  was_stale = controller.is_stale(resource, now)
  before = controller.price(resource)
  controller.update(now)
  not was_stale or controller.price(resource) == before
}

// A true report and one from a clock that's far ahead arrive between two updates, in either order.
// The update goes by the true one.
pub fn a_wrong_clock_does_no_harm(
  edit controller: Controller,
  resource: Text,
  right: Report,
  wrong: Report,
  is_wrong_first: Bool,
  now: MonotonicTime,
) {
  proved require controller.is_ready_for(resource, right.measured_at)
  proved require 0s <= now - right.measured_at <= controller.max_age()
  proved require wrong.measured_at - now > controller.max_age()

  claim if succeeds { controller.last_used(resource, right) }

  if is_wrong_first { controller.report(resource, wrong) }
  is_accepted = controller.report(resource, right)
  prove is_accepted
  prove controller.is_only_fresh_report(resource, right, now)
  if not is_wrong_first { controller.report(resource, wrong) }
  prove controller.is_only_fresh_report(resource, right, now)
  controller.update(now)
}

// A true report is one of up to 8 that arrive between two updates, and the others have any dates.
// The update goes by the true one, or by a later one that's fresh.
pub fn a_true_report_is_never_lost(
  edit controller: Controller,
  resource: Text,
  reports: [Report],
  position: Size,
  now: MonotonicTime,
) {
  proved require position < reports.size <= 8
  proved require controller.is_ready_for(resource, reports[position].measured_at)
  proved require 0s <= now - reports[position].measured_at <= controller.max_age()

  spec time = reports[position].measured_at

  claim if succeeds { not controller.is_unused(resource, time) }

  for at, report in reports {
    invariant controller.max_age() == (old controller).max_age()
    invariant controller.waiting_count(resource) <= at and controller.is_unused(resource, time)
    invariant at <= position or controller.has_report_for(resource, time)

    controller.report(resource, report)
  }

  controller.update(now)
}

// Congestion never rewards a flow, and nor does being less important.
pub proof fn a_higher_price_never_buys_more(demand: Demand, low: F64, high: F64) {
  require 0.0 <= low <= high

  claim demand.rate_at(high) <= demand.rate_at(low)
}

pub proof fn more_weight_never_buys_less(light: Demand, heavy: Demand, price: F64) {
  require light.weight <= heavy.weight
  require light.min_rate == heavy.min_rate, light.max_rate == heavy.max_rate

  claim light.rate_at(price) <= heavy.rate_at(price)

  if price > 0.0 { prove light.weight / price <= heavy.weight / price }
}

// The same two rules, for the rates that a user gets. These controllers may be any two, such as one
// before and after an update.
pub proof fn congestion_never_speeds_a_flow_up(
  before: Controller,
  after: Controller,
  name: Text,
  flow: Flow,
) {
  require before.has_flow(name, flow), after.has_flow(name, flow)
  require every resource in flow.resources { before.price_of(resource) <= after.price_of(resource) }

  claim after.rate(name) <= before.rate(name)

  route = before.route_of(name)
  same_members_sorted(route, after.route_of(name), (a, b) => a < b)
  higher_prices_add_up_to_more(before, after, route)
  a_higher_price_never_buys_more(
    Demand { weight: flow.weight, min_rate: flow.min_rate, max_rate: flow.max_rate },
    before.total_price(route),
    after.total_price(route),
  )
}

pub proof fn a_more_important_flow_is_never_slower(
  controller: Controller,
  light_name: Text,
  light: Flow,
  heavy_name: Text,
  heavy: Flow,
) {
  require controller.has_flow(light_name, light), controller.has_flow(heavy_name, heavy)
  require light.weight <= heavy.weight
  require light.min_rate == heavy.min_rate, light.max_rate == heavy.max_rate
  require every resource: Text {
    light.resources.has(resource) == heavy.resources.has(resource)
  }

  claim controller.rate(light_name) <= controller.rate(heavy_name)

  route = controller.route_of(light_name)
  same_members_sorted(route, controller.route_of(heavy_name), (a, b) => a < b)
  total = controller.total_price(route)
  if total > 0.0 { prove light.weight / total <= heavy.weight / total }
}

proof fn higher_prices_add_up_to_more(low: Controller, high: Controller, names: [Text]) {
  require every name in names { low.price_of(name) <= high.price_of(name) }

  claim low.total_price(names) <= high.total_price(names)

  if names.last() is some(last) {
    rest = names[..names.size - 1]
    higher_prices_add_up_to_more(low, high, rest)
    addition_keeps_order(
      low.total_price(rest),
      high.total_price(rest),
      low.price_of(last),
      high.price_of(last),
    )
  }
}

proof fn addition_keeps_order(a: F64, above_a: F64, b: F64, above_b: F64) {
  require 0.0 <= a <= above_a, 0.0 <= b <= above_b

  claim a + b <= above_a + above_b

  prove a + b <= above_a + b
}
