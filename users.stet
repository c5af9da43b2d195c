// Which flows use each resource, so that asking about one needn't search all of the flows.

import ./flows { CheckedFlow, Route }

pub type Users { by_resource: Map<Text, Set<Text>> = Map() }

pub fn Users.new(flows: Map<Text, CheckedFlow>) -> Users {
  claim result.is_index_of(flows)

  var users = Users {}
  for name, flow in flows {
    invariant every resource: Text, other: Text {
      users.lists(resource, other) == (is_user(flows, resource, other) and not _rest.has(other))
    }

    users.add(name, flow.route)
  }

  users
}

pub fn Users.add(edit self, flow: Str, route: Route) {
  claim every resource: Text, name: Text {
    @lists(resource, name)
      == ((old self).lists(resource, name) or (name == flow and route.names.has(resource)))
  }

  for resource in route.names { @by_resource.get_or_insert(resource, Set()).add(flow) }
}

pub fn Users.remove(edit self, flow: Str, route: Route) {
  claim every resource: Text, name: Text {
    @lists(resource, name)
      == ((old self).lists(resource, name) and not (name == flow and route.names.has(resource)))
  }

  for resource in route.names {
    if edit @by_resource.get(resource) is some(names) {
      names.swap_remove(flow)
      if names.is_empty() { @by_resource.swap_remove(resource) }
    }
  }
}

pub fn Users.on(self, resource: Str) -> List<Text> {
  claim every name: Text { result.has(name) == @lists(resource, name) }

  if @by_resource.get(resource) is some(names) { names.keys() } else { [] }
}

pub spec fn Users.lists(self, resource: Str, flow: Str) -> Bool {
  @by_resource.get(resource) is some(names) and names.has(flow)
}

pub spec fn Users.is_index_of(self, flows: Map<Text, CheckedFlow>) -> Bool {
  every resource: Text, name: Text { @lists(resource, name) == is_user(flows, resource, name) }
}

pub spec fn is_user(flows: Map<Text, CheckedFlow>, resource: Str, name: Str) -> Bool {
  flows.get(name) is some(flow) and flow.route.names.has(resource)
}
