// Rules that span several calls, stated in terms of what a user passes in and gets back. This file
// is only here for its proofs, and the package's users can't import it.
import ./congestion { Controller, Flow, Report }

// This holds for any controller, so it holds whatever has happened since the flows were declared.
pub proof fn like_flows_get_the_same_rate(
  controller: Controller,
  first_name: Text,
  first: Flow,
  second_name: Text,
  second: Flow,
) {
  require controller.has_flow(first_name, first), controller.has_flow(second_name, second)
  require first.weight == second.weight
  require first.min_rate == second.min_rate, first.max_rate == second.max_rate
  require every resource: Text {
    first.resources.has(resource) == second.resources.has(resource)
  }

  claim controller.rate(first_name) == controller.rate(second_name)

  same_members_sorted(
    controller.route_of(first_name),
    controller.route_of(second_name),
    (a, b) => a < b,
  )
}

// Makes a report and an update, and returns the resource's price before and after them.
pub fn report_and_update(
  edit controller: Controller,
  resource: Text,
  report: Report,
  now: MonotonicTime,
) -> (F64, F64)? {
  claim if succeeds and result is some((before, after)) {
    (report.load <= report.capacity or after >= before)
      and (report.load >= report.capacity or after <= before)
      and (now - report.measured_at <= (old controller).max_age() or after == before)
  }

  before = controller.price(resource)
  if not controller.report(resource, report) { return none }
  controller.update(now)
  (before, controller.price(resource))
}
