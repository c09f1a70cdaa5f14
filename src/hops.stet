// What README.md means by a path, a hop and covering, on the domains as they were written. The
// checks compare positions instead, and share no function with this. None of it runs.
part proofs/hops

import ./domains { Association, Domain, Endpoint, ServicePath }
import ./placing { Route, placement_of, position_of, route_for, routes_of }

// A service's first path counts.
pub spec fn path_of(service: Text, domains: [Domain]) -> ServicePath? {
  opaque
  domains.flat_map(domain => domain.paths).first_where(path => path.service == service)
}

pub spec fn is_on(endpoint: Endpoint, points: [Text]) -> Bool {
  endpoint.point is some(point) and points.has(point)
}

pub spec fn is_all_on(association: Association, path: ServicePath) -> Bool {
  every endpoint in association.endpoints { is_on(endpoint, path.points) }
}

pub spec fn is_placed(association: Association, path: ServicePath) -> Bool {
  opaque
  is_all_on(association, path) and any one in association.endpoints {
    any other in association.endpoints { one.point != other.point }
  }
}

// A hop is numbered by how many points come before it. A placed association has the hop if it has
// an endpoint on each side.
pub spec fn has_hop(association: Association, hop: Int, path: ServicePath) -> Bool {
  opaque
  1 <= hop < path.points.size
    and any endpoint in association.endpoints { is_on(endpoint, path.points[..hop]) }
    and any endpoint in association.endpoints { not is_on(endpoint, path.points[..hop]) }
}

pub spec fn share_a_hop(one: Association, other: Association, path: ServicePath) -> Bool {
  opaque
  any hop in 1..path.points.size { has_hop(one, hop, path) and has_hop(other, hop, path) }
}

pub spec fn covers(outer: Association, inner: Association, path: ServicePath) -> Bool {
  opaque
  every hop in 1..path.points.size {
    if has_hop(inner, hop, path) { has_hop(outer, hop, path) }
  }
}
