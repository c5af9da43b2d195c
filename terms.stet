// The terms that the claims about a Controller are written in. They're never compiled.

part of congestion

// Whether the flow of this name has the weight, the bounds and the resources that were declared.
pub spec fn Controller.has_flow(self, name: Str, declared: Flow) -> Bool {
  @flows.get(name) is some(flow)
    and flow.demand.weight == declared.weight
    and flow.demand.min_rate == declared.min_rate
    and flow.demand.max_rate == declared.max_rate
    and every resource: Text {
      flow.route.names.has(resource) == declared.resources.has(resource)
    }
}

// Whether any of the flow's resources has a limit.
pub spec fn Controller.is_limited(self, name: Str) -> Bool { @limits.covers(@route_of(name)) }

// Whether no limit, and no flow under one, has changed since the last update.
pub spec fn Controller.has_full_shares(self) -> Bool { not @limits.has_changed }

// The most that the limits allow the flow, before its bounds are counted.
pub spec fn Controller.allowance_of(self, name: Str) -> F64 {
  flow = @flows.get(name) else return 0.0
  @limits.allowance(flow)
}

pub proof fn allowances_follow_weights(
  controller: Controller,
  light_name: Text,
  light: Flow,
  heavy_name: Text,
  heavy: Flow,
) {
  require controller.has_flow(light_name, light), controller.has_flow(heavy_name, heavy)
  require controller.route_of(light_name) == controller.route_of(heavy_name)
  require light.weight <= heavy.weight

  claim controller.allowance_of(light_name) <= controller.allowance_of(heavy_name)

  first = controller.flows[light_name]
  second = controller.flows[heavy_name]
  prove identical(first.route, second.route)
  level = controller.limits.level_on(first.route)
  more_weight_is_never_allowed_less(level, first.demand.weight, second.demand.weight)
}

pub spec fn Controller.mean_price_paid(self, name: Str) -> F64? {
  flow = try @flows.get(name)
  mean_price_paid(@resources, flow, @limits.allowance(flow), @tuning)
}

pub spec fn Controller.priced_rate(self, name: Str) -> F64 {
  flow = @flows.get(name) else return 0.0
  flow.demand.rate_at(total_price(@resources, flow.route.names))
}

// Whether the rate is the weight over the total price, or else the bound that this is beyond.
spec fn is_fair_rate(rate: F64, weight: F64, min_rate: F64, max_rate: F64, total: F64) -> Bool {
  if total == 0.0 or weight / total > max_rate {
    rate == max_rate
  } else if weight / total < min_rate {
    rate == min_rate
  } else {
    rate == weight / total
  }
}

pub spec fn Controller.price_of(self, name: Str) -> F64 { @resources.get(name)?.price else 0.0 }

pub spec fn Controller.total_price(self, names: [Text]) -> F64 { total_price(@resources, names) }

pub spec fn Controller.max_age(self) -> Duration { @tuning.max_age }

pub spec fn Controller.negligible_rate(self) -> F64 { @tuning.negligible_rate }

// Whether a report that's dated after this time is waiting for an update, and is fresh.
pub spec fn Controller.has_later_report(
  self,
  name: Str,
  time: MonotonicTime,
  now: MonotonicTime,
) -> Bool {
  @resources.get(name) is some(resource) and any reading in resource.inbox.pending {
    reading.measured_at > time and is_recent(reading.measured_at, now, @tuning.max_age)
  }
}

// Whether a report from this time is waiting, or one that can stand in for it. That one is up to
// max_age later, so it's fresh whenever a true report from this time is.
pub spec fn Controller.has_report_for(self, name: Str, time: MonotonicTime) -> Bool {
  @resources.get(name) is some(resource) and any reading in resource.inbox.pending {
    0s <= reading.measured_at - time <= @tuning.max_age
  }
}

pub spec fn Controller.waiting_count(self, name: Str) -> Int {
  if @resources.get(name) is some(resource) { resource.inbox.pending.size } else { 0 }
}

// Whether no update has used a report from this time or later.
pub spec fn Controller.is_unused(self, name: Str, time: MonotonicTime) -> Bool {
  if @resources.get(name)?.inbox.applied is some(used) { used.measured_at < time }
}

// Whether no report is waiting, and the last one that was used is from before this time.
pub spec fn Controller.is_ready_for(self, name: Str, time: MonotonicTime) -> Bool {
  @resources.get(name) is some(resource)
    and resource.inbox.pending.is_empty()
    and if resource.inbox.applied is some(used) { used.measured_at < time }
}

pub spec fn Controller.last_used(self, name: Str, report: Report) -> Bool {
  @resources.get(name)?.inbox.applied is some(used) and is_reading_of(used, report)
}

// Whether this report is waiting for an update, and no other that's waiting is fresh.
pub spec fn Controller.is_only_fresh_report(
  self,
  name: Str,
  report: Report,
  now: MonotonicTime,
) -> Bool {
  @resources.get(name) is some(resource)
    and any reading in resource.inbox.pending { is_reading_of(reading, report) }
    and every reading in resource.inbox.pending {
      is_reading_of(reading, report) or not is_recent(reading.measured_at, now, @tuning.max_age)
    }
}

spec fn is_reading_of(reading: Reading, report: Report) -> Bool {
  reading.load == report.load
    and reading.capacity == report.capacity
    and reading.measured_at == report.measured_at
}

pub spec fn Controller.route_of(self, name: Str) -> [Text] {
  if @flows.get(name) is some(flow) { flow.route.names } else { [] }
}
