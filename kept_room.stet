// A flow that an outage has stopped leaves room on its other resources, and a lower price there
// would only flood them when it came back. So that room is kept, unless another flow could use it.

part of congestion

// The rule, as the claims state it. `kept_room` works it out for all of the resources at once.
spec fn Controller.is_room_kept(self, name: Text, now: MonotonicTime) -> Bool {
  @has_stopped_flow(name, now) and not any _, flow in @flows { @could_use_room(flow, name, now) }
}

// Whether one of the resource's flows also uses another resource that's in an outage.
spec fn Controller.has_stopped_flow(self, name: Text, now: MonotonicTime) -> Bool {
  any _, flow in @flows { @is_stopped(flow, name, now) }
}

spec fn Controller.is_stopped(self, flow: CheckedFlow, name: Text, now: MonotonicTime) -> Bool {
  flow.route.names.has(name)
    and any other in flow.route.names { other != name and @is_out(other, now) }
}

// Whether the flow has no resource in an outage, and would go faster if this one were free.
spec fn Controller.could_use_room(self, flow: CheckedFlow, name: Text, now: MonotonicTime) -> Bool {
  flow.route.names.has(name)
    and every other in flow.route.names { not @is_out(other, now) }
    and would_speed_up(
      flow.demand,
      @limits.brim_for(flow),
      @total_price(flow.route.names),
      @price_of(name),
    )
}

spec fn Controller.is_out(self, name: Text, now: MonotonicTime) -> Bool {
  @resources.get(name) is some(resource) and resource.inbox.is_out(now, @tuning.max_age)
}

// Returns the resources whose room is kept at this update.
fn Controller.kept_room(self, now: MonotonicTime) -> Set<Text> {
  claim every name: Text { result.has(name) == @is_room_kept(name, now) }

  var out = Set<Text>()
  for name, resource in @resources {
    if resource.inbox.is_out(now, @tuning.max_age) { out.add(name) }
  }

  prove every name: Text { out.has(name) == @is_out(name, now) }
  var kept = Set<Text>()
  if out.is_empty() { return kept }
  for _, flow in @flows {
    invariant every name: Text {
      kept.has(name)
        == any key, done in @flows { not _rest.has(key) and @is_stopped(done, name, now) }
    }

    add_if_stopped(flow.route, out, edit kept)
  }

  for _, flow in @flows {
    invariant every name: Text {
      kept.has(name)
        == (@has_stopped_flow(name, now) and not any key, done in @flows {
          not _rest.has(key) and @could_use_room(done, name, now)
        })
    }

    spec before = kept
    if not flow.route.names.any(name => out.has(name)) { @remove_if_usable(flow, edit kept) }
    prove every name: Text {
      kept.has(name) == (before.has(name) and not @could_use_room(flow, name, now))
    }
  }

  kept
}

// Adds each resource that shares the route with another that's out.
fn add_if_stopped(route: Route, out: Set<Text>, edit kept: Set<Text>) {
  claim every name: Text {
    kept.has(name)
      == ((old kept).has(name)
        or (route.names.has(name)
          and any other in route.names { other != name and out.has(other) }))
  }

  first = route.names.first_where(name => out.has(name)) else return
  has_second = route.names.any(name => name != first and out.has(name))
  for at, name in route.names {
    invariant every other: Text {
      kept.has(other)
        == ((old kept).has(other)
          or (route.names[..at].has(other) and (has_second or other != first)))
    }

    if has_second or name != first { kept.add(name) }
  }
}

// Takes out each resource whose room this flow could use. None of the flow's resources is out.
fn Controller.remove_if_usable(self, flow: CheckedFlow, edit kept: Set<Text>) {
  proved require every name in flow.route.names { @resources.has(name) }

  spec paid = @total_price(flow.route.names)

  claim every name: Text {
    is_usable = flow.route.names.has(name)
      and would_speed_up(flow.demand, @limits.brim_for(flow), paid, @price_of(name))
    kept.has(name) == ((old kept).has(name) and not is_usable)
  }

  if not flow.route.names.any(name => kept.has(name)) { return }
  price = route_price(@resources, flow.route)
  allowance = @limits.brim_for(flow)
  for name in flow.route.names {
    if would_speed_up(flow.demand, allowance, price, @resources[name].price) {
      kept.swap_remove(name)
    }
  }
}

// Whether the flow would go faster if its route's price were lower by this much.
fn would_speed_up(demand: Demand, allowance: F64, route_price: F64, saving: F64) -> Bool {
  nearly * min(demand.rate_at(route_price - saving), allowance) > demand.rate_at(route_price)
}
