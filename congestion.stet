// Puts a price on each shared resource, so that the flows that use them settle toward fair rates.

pub module

part kept_room, terms

must not panic

import math
import ./flows { CheckedFlow, Demand, NonNegative, Positive, Route }
import ./levels { more_weight_is_never_allowed_less }
import ./limits { Limits, nearly }
import ./markets { slowest_price }
import ./pace { Patience }
import ./readings { Reading, is_among, is_recent }
import ./resources { Resource, follows_report, only_falls_by_going_back }
import ./routes { markets_of, mean_price_paid, priced_demand, route_price, total_price }
import ./steps { answers_overload, answers_spare_capacity, rises_gently }
import ./tuning { Gain, Tuning }
import ./users { Users, is_user }

pub type Flow = flows.Flow

// One measurement of a resource. The load and the capacity can be in any one unit, which needn't be
// the flows'. Keep to it from one report to the next, or the damping takes that for a new capacity.
// A capacity of zero reports an outage, and the price is put back when that ends.
pub data Report { load: F64, capacity: F64, measured_at: MonotonicTime }

pub data Settings {
  // A report that was measured longer ago than this is stale.
  max_age: Duration,
  // The fraction of the excess demand that one update tries to remove: above 0, and at most 1.
  gain: F64 = 0.5,
  // How many reports in a row have to point the same way before a damped price picks up speed. Make
  // it at least four times the number of updates that a new rate takes to show in the reports.
  // Above 16, it also scales the gain down in proportion.
  patience: Int = 16,
  // A price stops rising once it alone would hold each of its flows to this rate, or to the flow's
  // minimum. The lighter flows, and those that pay other prices too, may be slower than this.
  negligible_rate: F64 = 1e-9,
}

// Why a call was refused. A refused call changes nothing.
pub type Problem =
  | unknown_resource(Text)
  | unknown_flow(Text)
  | duplicate_resource(Text)
  | resource_in_use(Text)
  | bad_price
  | bad_weight
  | bad_bounds
  | bad_limit
  | bad_report
  | bad_max_age
  | bad_gain
  | bad_patience
  | bad_negligible_rate

Problem is Shown {
  fn text(self) -> Text {
    match self {
      :unknown_resource(name) => "there's no resource named {name}"
      :unknown_flow(name) => "there's no flow named {name}"
      :duplicate_resource(name) => "there's already a resource named {name}"
      :resource_in_use(name) => "a flow still uses the resource named {name}"
      :bad_price => "a price must be finite and not negative"
      :bad_weight => "a weight must be finite and above zero"
      :bad_bounds => "a flow's bounds must be finite, with 0 <= min_rate <= max_rate"
      :bad_limit => "a limit must be finite and not negative"
      :bad_report => "a load and a capacity must be finite and not negative"
      :bad_max_age => "max_age can't be negative"
      :bad_gain => "gain must be above 0, and at most 1"
      :bad_patience => "patience must be at least 1"
      :bad_negligible_rate => "negligible_rate must be finite and above zero"
    }
  }
}

pub type Controller {
  tuning: Tuning,
  resources: Map<Text, Resource> = Map(),
  flows: Map<Text, CheckedFlow> = Map(),
  limits: Limits = Limits.new(),
  // This is only kept while there are limits, since it makes declaring a flow slower.
  users: Users? = none,
}
  claim every _, flow in @flows {
    every name in flow.route.names { @resources.has(name) }
  }

  claim every name: Text { @limits.get(name) is none or @resources.has(name) }
  claim if @users is some(users) { users.is_index_of(@flows) } else { @limits.is_empty() }

  // Declaring, limiting, removing and reporting never move a price.
  claim every pub method except [update] {
    every name, before in old @resources {
      if @resources.get(name) is some(after) { after.price == before.price }
    }
  }

  // Nor does anything but a report or an update change what's known of a resource.
  claim every pub method except [report, update] {
    every name, before in old @resources {
      if @resources.get(name) is some(after) { identical(after, before) }
    }
  }

  claim every pub method except [add_resource, remove_resource] {
    every name: Text { @resources.has(name) == (old @resources).has(name) }
  }

  // A flow stays as it was declared, until it's replaced or removed.
  claim every pub method except [set_flow, remove_flow] { identical(@flows, old @flows) }

  claim every pub method except [set_limit, clear_limit, remove_resource] {
    every name: Text { identical(@limits.get(name), (old @limits).get(name)) }
  }

  claim every pub method { identical(@tuning, old @tuning) }

pub fn Controller.new(settings: Settings) -> Controller fails Problem {
  claim succeeds
    == (settings.max_age >= 0s
      and 0.0 < settings.gain <= 1.0
      and settings.patience >= 1
      and settings.negligible_rate > 0.0
      and settings.negligible_rate.is_finite())
  claim if succeeds {
    result.max_age() == settings.max_age
      and result.tuning.gain == settings.gain
      and result.tuning.patience == settings.patience
      and result.tuning.negligible_rate == settings.negligible_rate
  }

  claim if succeeds { result.resources.is_empty() and result.flows.is_empty() }

  if settings.max_age < 0s { fail :bad_max_age }
  gain = Gain.of(settings.gain) else fail :bad_gain
  patience = Patience.of(settings.patience) else fail :bad_patience
  negligible_rate = Positive.of(settings.negligible_rate) else fail :bad_negligible_rate
  Controller { tuning: Tuning { max_age: settings.max_age, gain, patience, negligible_rate } }
}

// Declares a resource. It starts out free, unless it's given a price from an earlier run.
pub fn Controller.add_resource(edit self, name: Str, price: F64 = 0.0) fails Problem {
  claim succeeds == (not (old @resources).has(name) and price >= 0.0 and price.is_finite())
  claim if fails { identical(self, old self) }
  claim if succeeds {
    @resources.get(name) is some(added)
      and added.price == price
      and added.inbox.pending.is_empty()
      and added.inbox.applied is none
      and added.checkpoint is none
      and @limits.get(name) is none
  }

  claim every other: Text {
    other == name or identical(@resources.get(other), (old @resources).get(other))
  }

  if @resources.has(name) { fail :duplicate_resource(name) }
  @resources[name] = Resource.new(NonNegative.of(price) else fail :bad_price, @tuning.patience)
}

// Forgets a resource that no flow uses, along with its limit.
pub fn Controller.remove_resource(edit self, name: Str) fails Problem {
  claim succeeds
    == ((old @resources).has(name) and every _, flow in @flows { not flow.route.names.has(name) })
  claim if fails { identical(self, old self) } else { not @resources.has(name) }
  claim every other: Text {
    other == name or identical(@resources.get(other), (old @resources).get(other))
  }

  claim every other: Text {
    other == name or identical(@limits.get(other), (old @limits).get(other))
  }

  if @flows.any((_, flow) => flow.route.names.has(name)) { fail :resource_in_use(name) }
  if @resources.swap_remove(name) is none { fail :unknown_resource(name) }
  @limits.clear(name)
}

// Sets or changes the most that the rates on a resource may add up to, in the unit of those rates.
pub fn Controller.set_limit(edit self, resource: Str, limit: F64) fails Problem {
  claim succeeds == (@resources.has(resource) and limit >= 0.0 and limit.is_finite())
  claim if fails { identical(self, old self) } else { @limits.get(resource) == limit }
  claim every other: Text {
    other == resource or identical(@limits.get(other), (old @limits).get(other))
  }

  most = NonNegative.of(limit) else fail :bad_limit
  if not @resources.has(resource) { fail :unknown_resource(resource) }
  if @limits.get(resource) == most { return }

  if @users is none { @users = Users.new(@flows) }
  demands = @flows_on(resource).map(name => priced_demand(@resources, @flows[name]))
  @limits.set(resource, most, demands)
}

// Takes away the resource's limit, if it has one.
pub fn Controller.clear_limit(edit self, resource: Str) fails Problem {
  claim succeeds == @resources.has(resource)
  claim if fails { identical(self, old self) } else { @limits.get(resource) is none }
  claim every other: Text {
    other == resource or identical(@limits.get(other), (old @limits).get(other))
  }

  if not @resources.has(resource) { fail :unknown_resource(resource) }
  @limits.clear(resource)
}

// Declares a flow, or replaces the one that has this name.
pub fn Controller.set_flow(edit self, name: Str, flow: Flow) fails Problem {
  claim succeeds
    == (flow.weight > 0.0
      and flow.weight.is_finite()
      and 0.0 <= flow.min_rate <= flow.max_rate
      and flow.max_rate.is_finite()
      and every resource in flow.resources { @resources.has(resource) })
  claim if fails { identical(self, old self) } else { @has_flow(name, flow) }
  claim every other: Text {
    other == name or identical(@flows.get(other), (old @flows).get(other))
  }

  weight = Positive.of(flow.weight) else fail :bad_weight
  min_rate = NonNegative.of(flow.min_rate) else fail :bad_bounds
  max_rate = NonNegative.of(flow.max_rate) else fail :bad_bounds
  if min_rate > max_rate { fail :bad_bounds }
  for resource in flow.resources {
    if not @resources.has(resource) { fail :unknown_resource(resource) }
  }

  demand = Demand { weight, min_rate, max_rate }
  checked = CheckedFlow { demand, route: Route.new(flow.resources) }
  if edit @users is some(users) {
    if @flows.get(name) is some(replaced) {
      if replaced == checked { return }
      users.remove(name, replaced.route)
      @limits.remove_flow(replaced.route, priced_demand(@resources, replaced))
    }

    users.add(name, checked.route)
    @limits.add_flow(checked.route, priced_demand(@resources, checked))
  }

  @flows[name] = checked
}

// Forgets a flow. The others take up its share as the reports show that there's room.
pub fn Controller.remove_flow(edit self, name: Str) fails Problem {
  claim succeeds == (old @flows).has(name)
  claim if fails { identical(self, old self) } else { not @flows.has(name) }
  claim every other: Text {
    other == name or identical(@flows.get(other), (old @flows).get(other))
  }

  removed = @flows.swap_remove(name) else fail :unknown_flow(name)
  if edit @users is some(users) {
    users.remove(name, removed.route)
    @limits.remove_flow(removed.route, priced_demand(@resources, removed))
  }
}

// Records a measurement for the next update. It's ignored, and this returns false, unless it was
// measured later than the resource's other reports. One that's waiting and is dated more than
// max_age after it doesn't count, since that may be from a wrong clock.
pub fn Controller.report(edit self, resource: Str, report: Report) -> ignorable Bool fails Problem {
  claim succeeds
    == (@resources.has(resource)
      and report.load >= 0.0
      and report.load.is_finite()
      and report.capacity >= 0.0
      and report.capacity.is_finite())
  claim if fails { identical(self, old self) }
  claim if succeeds {
    before = (old @resources)[resource]
    is_late = (before.inbox.applied is some(used) and report.measured_at <= used.measured_at)
      or any other in before.inbox.pending {
        0s <= other.measured_at - report.measured_at <= @tuning.max_age
      }

    result == not is_late
  }

  claim if succeeds and result {
    before = (old @resources)[resource]
    after = @resources[resource]
    reading = Reading {
      load: report.load,
      capacity: report.capacity,
      measured_at: report.measured_at,
    }

    is_among(reading, after.inbox.pending)
      and identical(after.inbox.applied, before.inbox.applied)
      and identical(after.checkpoint, before.checkpoint)
      and after.inbox.pending.size <= before.inbox.pending.size + 1
      and every other in after.inbox.pending {
        identical(other, reading) or is_among(other, before.inbox.pending)
      }
  }

  // A waiting report only makes way for one that's a little later, or when there's no room. Then it
  // has to be the earliest, or leave one waiting that's a little later.
  claim if succeeds {
    before = (old @resources)[resource].inbox.pending
    every other in before {
      is_among(other, @resources[resource].inbox.pending)
        or 0s < report.measured_at - other.measured_at <= @tuning.max_age
        or (before.size == 8 and @has_report_for(resource, other.measured_at))
        or (before.size == 8 and every each in before { other.measured_at <= each.measured_at })
    }
  }

  // However many take each other's places, no measurement is lost while there's room.
  claim if succeeds and @is_unused(resource, report.measured_at) {
    @has_report_for(resource, report.measured_at)
  }

  claim every time: MonotonicTime {
    if (old self).waiting_count(resource) < 8 and (old self).has_report_for(resource, time) {
      @has_report_for(resource, time)
    }
  }

  claim every other: Text {
    (succeeds and result and other == resource)
      or identical(@resources.get(other), (old @resources).get(other))
  }

  load = NonNegative.of(report.load) else fail :bad_report
  capacity = NonNegative.of(report.capacity) else fail :bad_report
  edit found = @resources.get(resource) else fail :unknown_resource(resource)
  found.receive(Reading { load, capacity, measured_at: report.measured_at }, @tuning.max_age)
}

// Moves the price of each resource that has a new report that isn't stale, and then shares out
// the limits. A report is only used once, so calling this more often than reports come in does no
// harm.
pub fn Controller.update(edit self, now: MonotonicTime) {
  claim every name, before in old @resources {
    @resources.get(name) is some(after) and follows_report(before, after, now, @tuning.max_age)
  }

  // A new report of spare capacity lowers a price, unless that room is kept. After a change under
  // the limits, it can't be told beforehand whether another flow could use the room.
  claim every name, before in old @resources {
    may_be_kept = if (old self).has_full_shares() {
      (old self).is_room_kept(name, now)
    } else {
      (old self).has_stopped_flow(name, now)
    }

    if before.inbox.has_new_report(now, @tuning.max_age) and not may_be_kept {
      @resources.get(name) is some(after)
        and after.inbox.applied is some(used)
        and answers_spare_capacity(before.price, after.price, used, @tuning.gain)
    }
  }

  // A new report of an overload raises it, for as long as that could slow any flow.
  claim every name, before in old @resources {
    if before.inbox.has_new_report(now, @tuning.max_age) {
      @resources.get(name) is some(after)
        and after.inbox.applied is some(used)
        and every _, flow in @flows {
          if flow.route.names.has(name) {
            ceiling = slowest_price(flow.demand, @tuning.negligible_rate)
            answers_overload(before.price, after.price, used, ceiling, @tuning.gain)
          }
        }
    }
  }

  // Room that an outage elsewhere has made is kept, if no flow could use it.
  claim every name, before in old @resources {
    if (old self).has_full_shares() and (old self).is_room_kept(name, now) {
      only_falls_by_going_back(before, @resources[name])
    }
  }

  // A price doesn't rise by much, beside what any flow that isn't paused or pinned was paying for
  // its real rate. That leaves out a flow whose share may just have changed.
  claim every _, flow in @flows {
    every name in flow.route.names {
      ((old @limits).has_changed and (old @limits).covers(flow.route.names))
        or if mean_price_paid(old @resources, flow, (old @limits).allowance(flow), @tuning)
            is some(mean_price) {
              rises_gently((old @resources)[name].price, @resources[name].price, mean_price)
            }
    }
  }

  // Prices go by the flows' full shares, and not by the stopgap rates that a change left them.
  if @limits.has_changed { @share_limits() }

  // These are all worked out first, so that no resource sees another's new price.
  markets = markets_of(@resources, @flows, @limits, @tuning)
  kept = @kept_room(now)
  for at, market in markets {
    is_room_kept = kept.has(@resources.key_at(at))
    @resources.value_at(at).update(market, is_room_kept, @tuning, now)
  }

  if @limits.is_empty() { @users = none } else { @share_limits() }
}

// These two list the names in no particular order.
pub fn Controller.resource_names(self) -> List<Text> {
  claim result.size == @resources.size
  claim every name: Text { result.has(name) == @resources.has(name) }

  @resources.keys()
}

pub fn Controller.flow_names(self) -> List<Text> {
  claim result.size == @flows.size
  claim every name: Text { result.has(name) == @flows.has(name) }

  @flows.keys()
}

pub fn Controller.price(self, resource: Str) -> F64 fails Problem {
  claim fails == not @resources.has(resource)
  claim if succeeds {
    result == @resources[resource].price and result >= 0.0 and result.is_finite()
  }

  found = @resources.get(resource) else fail :unknown_resource(resource)
  found.price
}

pub fn Controller.limit(self, resource: Str) -> F64? fails Problem {
  claim fails == not @resources.has(resource)
  claim if succeeds { result == @limits.get(resource) }

  if not @resources.has(resource) { fail :unknown_resource(resource) }
  @limits.get(resource)
}

// Whether the resource's price is being held because its reports are stale, or it has none.
pub fn Controller.is_stale(self, resource: Str, now: MonotonicTime) -> Bool fails Problem {
  claim fails == not @resources.has(resource)
  claim if succeeds {
    known = @resources[resource]
    result
      == not ((known.inbox.applied is some(used)
          and is_recent(used.measured_at, now, @tuning.max_age))
        or any reading in known.inbox.pending {
          is_recent(reading.measured_at, now, @tuning.max_age)
        })
  }

  found = @resources.get(resource) else fail :unknown_resource(resource)
  not found.inbox.has_fresh_report(now, @tuning.max_age)
}

// Returns the flow's priced rate, or its share of a limit if that's less. The priced rate is its
// weight divided by the sum of its resources' prices, kept within its bounds.
pub fn Controller.rate(self, flow: Str) -> F64 fails Problem {
  claim fails == not @flows.has(flow)
  claim if succeeds {
    @flows[flow].demand.min_rate <= result <= @flows[flow].demand.max_rate
  }

  claim if succeeds { result <= @priced_rate(flow) }
  claim if succeeds {
    demand = @flows[flow].demand
    result == max(demand.min_rate, min(@allowance_of(flow), @priced_rate(flow)))
  }

  claim if succeeds and not @is_limited(flow) { result == @priced_rate(flow) }
  claim if succeeds {
    demand = @flows[flow].demand
    paid = total_price(@resources, @flows[flow].route.names)
    is_fair_rate(@priced_rate(flow), demand.weight, demand.min_rate, demand.max_rate, paid)
  }

  found = @flows.get(flow) else fail :unknown_flow(flow)
  @current_rate(found)
}

// Returns the sum of the rates of the resource's flows, whether or not it has a limit.
pub fn Controller.granted(self, resource: Str) -> F64 fails Problem {
  claim fails == not @resources.has(resource)

  if not @resources.has(resource) { fail :unknown_resource(resource) }
  math.exact_sum(@flows_on(resource).map(name => @current_rate(@flows[name])))
}

// Names the resource whose limit holds the flow below its priced rate, or returns none if it has
// that rate. Of two that stopped it together, it names the one that sorts first.
pub fn Controller.held_by(self, flow: Str) -> Text? fails Problem {
  claim fails == not @flows.has(flow)
  claim if succeeds { (result is none) == (@rate(flow) == @priced_rate(flow)) }
  claim if succeeds and result is some(holder) {
    @route_of(flow).has(holder) and @limits.get(holder) is not none
  }

  found = @flows.get(flow) else fail :unknown_flow(flow)
  if @rate(flow) == priced_demand(@resources, found).max_rate { return none }
  @limits.tightest_on(found.route)
}

// Names the flow's most expensive resource, or returns none if they're all free. Of two that cost
// the same, it names the one that sorts first.
pub fn Controller.bottleneck(self, flow: Str) -> Text? fails Problem {
  claim fails == not @flows.has(flow)
  claim if succeeds {
    names = @flows[flow].route.names
    if result is some(dearest) {
      names.has(dearest)
        and @resources[dearest].price > 0.0
        and every name in names { @resources[name].price <= @resources[dearest].price }
        and every name in names {
          if name < dearest { @resources[name].price < @resources[dearest].price }
        }
    } else {
      every name in names { @resources[name].price == 0.0 }
    }
  }

  found = @flows.get(flow) else fail :unknown_flow(flow)
  dearest = try found.route.names.max_by(name => @resources[name].price)
  if @resources[dearest].price > 0.0 { dearest } else { none }
}

fn Controller.share_limits(edit self) {
  claim identical(self, Controller { ..old self, limits: @limits })
  claim every name: Text { identical(@limits.get(name), (old @limits).get(name)) }

  @limits.share(@flows, @flows.map((_, flow) => priced_demand(@resources, flow)))
}

fn Controller.current_rate(self, flow: CheckedFlow) -> F64 {
  proved require every name in flow.route.names { @resources.has(name) }

  @limits.level_on(flow.route).rate_for(priced_demand(@resources, flow))
}

fn Controller.flows_on(self, resource: Str) -> List<Text> {
  claim every name: Text { result.has(name) == is_user(@flows, resource, name) }

  if @users is some(users) { return users.on(resource) }
  var names = List<Text>()
  for name, flow in @flows {
    if flow.route.names.has(resource) { names.push(name) }
  }

  names
}
