// Which flows use each resource, so that asking about one needn't search all of the flows.

import ./flows { CheckedFlow, Route }

pub type Users { by_resource: Map<Text, Set<Text>> = Map() }

pub fn Users.new(flows: Map<Text, CheckedFlow>) -> Users {
  var users = Users {}
  for name, flow in flows { users.add(name, flow.route) }

  users
}

pub fn Users.add(edit self, flow: Str, route: Route) {
  for resource in route.names { @by_resource.get_or_insert(resource, Set()).add(flow) }
}

pub fn Users.remove(edit self, flow: Str, route: Route) {
  for resource in route.names {
    if edit @by_resource.get(resource) is some(names) {
      names.swap_remove(flow)
      if names.is_empty() { @by_resource.swap_remove(resource) }
    }
  }
}

pub fn Users.on(self, resource: Str) -> List<Text> {
  if @by_resource.get(resource) is some(names) { names.keys() } else { [] }
}
