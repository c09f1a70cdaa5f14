// These lemmas show that the checks' routes and spans say the same as paths and hops.
part of hops

pub proof fn route_is_first_path(service: Text, domains: [Domain]) {
  claim (route_for(service, routes_of(domains)) is none) == (path_of(service, domains) is none)
  claim if route_for(service, routes_of(domains)) is some(route) {
    path_of(service, domains) is some(path) and path.points == route.points
  }

  routes_match_paths(domains)
}

proof fn routes_match_paths(domains: [Domain]) {
  spec paths = domains.flat_map(domain => domain.paths)
  claim routes_of(domains).size == paths.size
  claim every at in 0..paths.size {
    routes_of(domains)[at].service == paths[at].service
      and routes_of(domains)[at].points == paths[at].points
  }

  if domains.size > 0 { routes_match_paths(domains[..domains.size - 1]) }
}

pub proof fn placement_is_as_written(association: Association, domains: [Domain]) {
  spec placement = placement_of(association, routes_of(domains))
  spec found = path_of(association.service, domains)
  claim (placement is :no_path) == (found is none)
  claim if found is some(path) {
    (placement is :off_path) == not is_all_on(association, path)
      and (placement is :placed(_)) == is_placed(association, path)
  }

  route_is_first_path(association.service, domains)
  path = found else return
  route = route_for(association.service, routes_of(domains)) else return
  placement_on_route(association, routes_of(domains), route, path)
}

proof fn placement_on_route(
  association: Association,
  routes: [Route],
  route: Route,
  path: ServicePath,
) {
  spec placement = placement_of(association, routes)

  require route_for(association.service, routes) == route, path.points == route.points

  claim placement is not :no_path
  claim (placement is :off_path) == not is_all_on(association, path)
  claim (placement is :placed(_)) == is_placed(association, path)
  claim if placement is :placed(span) { span.end < path.points.size }
  claim if placement is :placed(span) {
    every hop in 1..path.points.size {
      has_hop(association, hop, path) == (span.start < hop <= span.end)
    }
  }

  // An endpoint has a position exactly when it's on the path, and that is where its point is.
  prove every each in association.endpoints {
    is_on(each, path.points) == (position_of(each, route) is not none)
      and if position_of(each, route) is some(at) { each.point == path.points[at] }
  }

  :placed(span) = placement else return
  prove every hop in 1..path.points.size {
    has_hop(association, hop, path) == (span.start < hop <= span.end)
  }
}

pub proof fn spans_compare_as_hops(one: Association, other: Association, domains: [Domain]) {
  require one.service == other.service
  claim if placement_of(one, routes_of(domains)) is :placed(a)
      and placement_of(other, routes_of(domains)) is :placed(b) {
    path_of(one.service, domains) is some(path)
      and share_a_hop(one, other, path) == a.shares_hop(b)
      and covers(one, other, path) == a.covers(b)
      and covers(other, one, path) == b.covers(a)
  }

  routes = routes_of(domains)
  route_is_first_path(one.service, domains)
  path = path_of(one.service, domains) else return
  route = route_for(one.service, routes) else return
  placement_on_route(one, routes, route, path)
  placement_on_route(other, routes, route, path)
}

pub proof fn first_path_is_written(service: Text, domains: [Domain]) {
  claim if path_of(service, domains) is some(path) {
    path.service == service and domains.any(domain => domain.paths.has(path))
  }
}
