// Rules that span several calls, stated in terms of what a user passes in and gets back. This file
// is only here for its proofs, and the package's users can't import it.
import ./congestion { Controller, Flow, Report, allowances_follow_weights }
import ./flows { Demand }
import ./markets { mean_price_of }
import ./steps { half_again, rises_gently }

// This holds for any controller, so it holds whatever has happened since the flows were declared.
pub proof fn like_flows_get_the_same_rate(
  controller: Controller,
  first_name: Text,
  first: Flow,
  second_name: Text,
  second: Flow,
) {
  require controller.has_flow(first_name, first), controller.has_flow(second_name, second)
  require first.weight == second.weight
  require first.min_rate == second.min_rate, first.max_rate == second.max_rate
  require every resource: Text {
    first.resources.has(resource) == second.resources.has(resource)
  }

  claim controller.rate(first_name) == controller.rate(second_name)

  same_members_sorted(
    controller.route_of(first_name),
    controller.route_of(second_name),
    (a, b) => a < b,
  )
}

// Makes a report and an update, and returns the resource's price before and after them. The report
// decides which way that goes, unless it's dated far ahead or a later one is waiting and is fresh.
pub fn report_and_update(
  edit controller: Controller,
  resource: Text,
  report: Report,
  now: MonotonicTime,
) -> (F64, F64)? {
  spec max_age = (old controller).max_age()
  spec is_latest = report.measured_at - now <= max_age
    and not (old controller).has_later_report(resource, report.measured_at, now)

  claim if succeeds and is_latest and result is some((before, after)) {
    (report.load <= report.capacity or after >= before)
      and (report.load >= report.capacity or after <= before)
      and (now - report.measured_at <= max_age or after == before)
  }

  before = controller.price(resource)
  if not controller.report(resource, report) { return none }
  controller.update(now)
  (before, controller.price(resource))
}

// Whenever `is_stale` says so, the price holds.
pub fn a_stale_resource_keeps_its_price(
  edit controller: Controller,
  resource: Text,
  now: MonotonicTime,
) -> Bool {
  require controller.resource_names().has(resource)

  claim succeeds and result

  was_stale = controller.is_stale(resource, now)
  before = controller.price(resource)
  controller.update(now)
  not was_stale or controller.price(resource) == before
}

// A true report and one from a clock that's far ahead arrive between two updates, in either order.
// The update goes by the true one.
pub fn a_wrong_clock_does_no_harm(
  edit controller: Controller,
  resource: Text,
  right: Report,
  wrong: Report,
  is_wrong_first: Bool,
  now: MonotonicTime,
) {
  proved require controller.is_ready_for(resource, right.measured_at)
  proved require 0s <= now - right.measured_at <= controller.max_age()
  proved require wrong.measured_at - now > controller.max_age()

  claim if succeeds { controller.last_used(resource, right) }

  if is_wrong_first { controller.report(resource, wrong) }
  is_accepted = controller.report(resource, right)
  prove is_accepted
  prove controller.is_only_fresh_report(resource, right, now)
  if not is_wrong_first { controller.report(resource, wrong) }
  update_by_the_only_fresh_report(edit controller, resource, right, now)
}

fn update_by_the_only_fresh_report(
  edit controller: Controller,
  resource: Text,
  report: Report,
  now: MonotonicTime,
) {
  proved require controller.is_only_fresh_report(resource, report, now)
  proved require 0s <= now - report.measured_at <= controller.max_age()

  claim controller.last_used(resource, report)

  controller.update(now)
}

// A true report is one of up to 8 that arrive between two updates, and the others have any dates.
// The update goes by the true one, or by a later one that's fresh.
pub fn a_true_report_is_never_lost(
  edit controller: Controller,
  resource: Text,
  reports: [Report],
  position: Size,
  now: MonotonicTime,
) {
  proved require position < reports.size <= 8
  proved require controller.is_ready_for(resource, reports[position].measured_at)
  proved require 0s <= now - reports[position].measured_at <= controller.max_age()

  spec time = reports[position].measured_at

  claim if succeeds { not controller.is_unused(resource, time) }

  for at, report in reports {
    invariant controller.max_age() == (old controller).max_age()
    invariant controller.waiting_count(resource) <= at and controller.is_unused(resource, time)
    invariant at <= position or controller.has_report_for(resource, time)

    controller.report(resource, report)
  }

  controller.update(now)
}

// Whatever was reported, an update leaves a flow with one resource at least two thirds of its rate,
// less rounding. Under a limit it can only lose more by a change in its share. A flow that's
// paused, or that a limit pins, is left out, since prices take no notice of it.
pub fn no_report_cuts_a_rate_by_more_than_a_third(
  edit controller: Controller,
  name: Text,
  flow: Flow,
  now: MonotonicTime,
) {
  proved require controller.has_flow(name, flow), controller.route_of(name).size == 1
  proved require flow.max_rate > controller.negligible_rate()
  proved require 1e-15 <= flow.weight <= 1e15, 1e-15 <= flow.max_rate <= 1e15
  proved require controller.price_of(controller.route_of(name)[0]) <= 1e30
  proved require not controller.is_limited(name)
    or (controller.has_full_shares()
      and controller.allowance_of(name) > max(flow.min_rate, controller.negligible_rate())
      and controller.allowance_of(name) >= 1e-15)

  claim controller.priced_rate(name) >= 0.666666 * (old controller).rate(name)
  claim controller.is_limited(name)
    or controller.rate(name) >= 0.666666 * (old controller).rate(name)

  spec route = controller.route_of(name)
  spec max_rate = min(flow.max_rate, controller.allowance_of(name))
  spec demand = Demand { weight: flow.weight, min_rate: flow.min_rate, max_rate }
  spec before = controller.price_of(route[0])
  prove controller.total_price(route) == before by { one_price_is_the_total(controller, route) }
  prove controller.rate(name) == demand.rate_at(before)
  spec mean_price = mean_price_of(demand, 1, before)
  prove controller.mean_price_paid(name) is not none
  prove controller.mean_price_paid(name) == mean_price_of(demand, 1, controller.total_price(route))
  prove controller.mean_price_paid(name) == mean_price

  controller.update(now)

  spec after = controller.price_of(route[0])
  prove rises_gently(before, after, mean_price)
  prove controller.route_of(name) == route
  prove controller.total_price(route) == after by { one_price_is_the_total(controller, route) }
  spec declared = Demand { ..demand, max_rate: flow.max_rate }
  prove controller.priced_rate(name) == declared.rate_at(after)
  prove declared.rate_at(after) >= demand.rate_at(after)
  prove demand.rate_at(after) >= 0.666666 * demand.rate_at(before) by {
    a_gentle_rise_leaves_two_thirds(demand, before, after)
  }
}

proof fn one_price_is_the_total(controller: Controller, names: [Text]) {
  require names.size == 1

  claim controller.total_price(names) == controller.price_of(names[0])
}

proof fn a_gentle_rise_leaves_two_thirds(demand: Demand, before: F64, after: F64) {
  require 1e-15 <= demand.weight <= 1e15, 1e-15 <= demand.max_rate <= 1e15
  require 0.0 <= before <= 1e30, after >= 0.0
  require rises_gently(before, after, mean_price_of(demand, 1, before))

  claim demand.rate_at(after) >= 0.666666 * demand.rate_at(before)

  weight = demand.weight
  paid = max(before, weight / demand.max_rate)
  prove 1e-31 <= paid <= 2e30
  prove 1e-32 <= paid / F64(1) <= 3e30 by { the_mean_of_one_price(paid) }
  prove mean_price_of(demand, 1, before) == paid / F64(1)
  the_mean_of_one_price(paid)
  scale = max(before, mean_price_of(demand, 1, before))
  half_again_buys_two_thirds(weight, paid, scale)
  a_higher_price_never_buys_more(demand, after, half_again(scale))

  rate = demand.rate_at(before)
  prove 0.666666 * rate <= rate
  if rate > demand.min_rate {
    if before > weight / demand.max_rate {
      prove 0.9999999 * rate <= rate
      prove rate <= weight / paid
    } else {
      prove paid == weight / demand.max_rate
      prove weight / (weight / demand.max_rate) >= 0.9999999 * demand.max_rate
      prove 0.9999999 * rate <= 0.9999999 * demand.max_rate
    }

    prove 1e-47 <= weight / paid <= 1e47
    two_thirds_after_rounding(rate, weight / paid)
    prove weight / half_again(scale) >= 0.666666 * rate
    prove half_again(scale) > 0.0
  }
}

proof fn two_thirds_after_rounding(rate: F64, bought: F64) {
  require 0.0 <= rate <= 1e15, 1e-47 <= bought <= 1e47, bought >= 0.9999999 * rate

  claim 0.6666666 * bought >= 0.666666 * rate
}

proof fn the_mean_of_one_price(price: F64) {
  require 1e-31 <= price <= 2e30

  claim 0.999999999 * price <= price / F64(1) <= 1.000000001 * price
}

proof fn half_again_buys_two_thirds(weight: F64, price: F64, scale: F64) {
  require 1e-15 <= weight <= 1e15, 1e-31 <= price <= 2e30
  require 1e-32 <= scale <= 1.000000001 * price

  claim weight / half_again(scale) >= 0.6666666 * (weight / price)
}

// Congestion never rewards a flow, and nor does being less important.
pub proof fn a_higher_price_never_buys_more(demand: Demand, low: F64, high: F64) {
  require 0.0 <= low <= high

  claim demand.rate_at(high) <= demand.rate_at(low)
}

pub proof fn more_weight_never_buys_less(light: Demand, heavy: Demand, price: F64) {
  require light.weight <= heavy.weight
  require light.min_rate == heavy.min_rate, light.max_rate == heavy.max_rate

  claim light.rate_at(price) <= heavy.rate_at(price)

  if price > 0.0 { prove light.weight / price <= heavy.weight / price }
}

// The same two rules, for the rates that a user gets. These controllers may be any two, such as one
// before and after an update.
pub proof fn congestion_never_speeds_a_flow_up(
  before: Controller,
  after: Controller,
  name: Text,
  flow: Flow,
) {
  require before.has_flow(name, flow), after.has_flow(name, flow)
  require every resource in flow.resources { before.price_of(resource) <= after.price_of(resource) }

  claim after.priced_rate(name) <= before.priced_rate(name)
  claim before.is_limited(name) or after.rate(name) <= before.rate(name)

  route = before.route_of(name)
  same_members_sorted(route, after.route_of(name), (a, b) => a < b)
  higher_prices_add_up_to_more(before, after, route)
  a_higher_price_never_buys_more(
    Demand { weight: flow.weight, min_rate: flow.min_rate, max_rate: flow.max_rate },
    before.total_price(route),
    after.total_price(route),
  )
}

pub proof fn a_more_important_flow_is_never_slower(
  controller: Controller,
  light_name: Text,
  light: Flow,
  heavy_name: Text,
  heavy: Flow,
) {
  require controller.has_flow(light_name, light), controller.has_flow(heavy_name, heavy)
  require light.weight <= heavy.weight
  require light.min_rate == heavy.min_rate, light.max_rate == heavy.max_rate
  require every resource: Text {
    light.resources.has(resource) == heavy.resources.has(resource)
  }

  claim controller.rate(light_name) <= controller.rate(heavy_name)

  route = controller.route_of(light_name)
  same_members_sorted(route, controller.route_of(heavy_name), (a, b) => a < b)
  more_weight_never_buys_less(
    Demand { weight: light.weight, min_rate: light.min_rate, max_rate: light.max_rate },
    Demand { weight: heavy.weight, min_rate: heavy.min_rate, max_rate: heavy.max_rate },
    controller.total_price(route),
  )
  prove controller.priced_rate(light_name) <= controller.priced_rate(heavy_name)
  allowances_follow_weights(controller, light_name, light, heavy_name, heavy)
}

proof fn higher_prices_add_up_to_more(low: Controller, high: Controller, names: [Text]) {
  require every name in names { low.price_of(name) <= high.price_of(name) }

  claim low.total_price(names) <= high.total_price(names)

  if names.last() is some(last) {
    rest = names[..names.size - 1]
    higher_prices_add_up_to_more(low, high, rest)
    addition_keeps_order(
      low.total_price(rest),
      high.total_price(rest),
      low.price_of(last),
      high.price_of(last),
    )
  }
}

proof fn addition_keeps_order(a: F64, above_a: F64, b: F64, above_b: F64) {
  require 0.0 <= a <= above_a, 0.0 <= b <= above_b

  claim a + b <= above_a + above_b

  prove a + b <= above_a + b
}
