// Rules that span several calls, stated in terms of what a user passes in and gets back. This file
// is only here for its proofs, and the package's users can't import it.
import ./congestion { Controller, Flow, Report }
import ./flows { Demand }

// This holds for any controller, so it holds whatever has happened since the flows were declared.
pub proof fn like_flows_get_the_same_rate(
  controller: Controller,
  first_name: Text,
  first: Flow,
  second_name: Text,
  second: Flow,
) {
  require controller.has_flow(first_name, first), controller.has_flow(second_name, second)
  require first.weight == second.weight
  require first.min_rate == second.min_rate, first.max_rate == second.max_rate
  require every resource: Text {
    first.resources.has(resource) == second.resources.has(resource)
  }

  claim controller.rate(first_name) == controller.rate(second_name)

  same_members_sorted(
    controller.route_of(first_name),
    controller.route_of(second_name),
    (a, b) => a < b,
  )
}

// Makes a report and an update, and returns the resource's price before and after them.
pub fn report_and_update(
  edit controller: Controller,
  resource: Text,
  report: Report,
  now: MonotonicTime,
) -> (F64, F64)? {
  claim if succeeds and result is some((before, after)) {
    (report.load <= report.capacity or after >= before)
      and (report.load >= report.capacity or after <= before)
      and (now - report.measured_at <= (old controller).max_age() or after == before)
  }

  before = controller.price(resource)
  if not controller.report(resource, report) { return none }
  controller.update(now)
  (before, controller.price(resource))
}

// Congestion never rewards a flow, and nor does being less important.
pub proof fn a_higher_price_never_buys_more(demand: Demand, low: F64, high: F64) {
  require 0.0 <= low <= high

  claim demand.rate_at(high) <= demand.rate_at(low)
}

pub proof fn more_weight_never_buys_less(light: Demand, heavy: Demand, price: F64) {
  require light.weight <= heavy.weight
  require light.min_rate == heavy.min_rate, light.max_rate == heavy.max_rate

  claim light.rate_at(price) <= heavy.rate_at(price)

  if price > 0.0 { prove light.weight / price <= heavy.weight / price }
}
