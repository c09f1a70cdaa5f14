// The rules that put an association on its service's path.
import ./domains { Association, Domain, Endpoint, Place, ServicePath }
import ./problems { Cause, Problem }
import ./repeats
import ./spans { Span }

// A path, with the file that it's in.
pub data Route { place: Place, service: Str, points: [Text] }

pub spec fn as_route(domain: Domain, path: ServicePath) -> Route {
  Route {
    place: Place { file: domain.place.file, line: path.line },
    service: path.service,
    points: path.points,
  }
}

pub spec fn routes_of(domains: [Domain]) -> [Route] {
  domains.flat_map(domain => domain.paths.map(path => as_route(domain, path)))
}

// A service's first path is the one that counts.
pub spec fn route_for(service: Text, routes: [Route]) -> Route? {
  routes.first_where(route => route.service == service)
}

pub spec fn position_of(endpoint: Endpoint, route: Route) -> Int? {
  route.points.find(try endpoint.point)
}

pub type Placement = no_path | off_path | too_few_points | placed(Span)

pub spec fn placement_of(association: Association, routes: [Route]) -> Placement {
  opaque
  route = route_for(association.service, routes) else return :no_path
  if association.endpoints.any(each => position_of(each, route) is none) { return :off_path }
  positions = association.endpoints.filter_map(each => position_of(each, route))
  (some(start), some(end)) = (positions.min(), positions.max()) else return :too_few_points
  if start < end { :placed(Span { start, end }) } else { :too_few_points }
}

// A path whose points can be looked up, however many it has.
type Chart { route: Route, positions: Map<Text, Size> }
  claim every point: Text { @positions.get(point) == @route.points.find(point) }

fn Chart.of(take route: Route) -> Chart {
  claim result.route == route

  var positions = Map<Text, Size>()
  for at, point in route.points { _ = positions.get_or_insert(point, at) }

  Chart { route, positions }
}

fn Chart.position(self, endpoint: Endpoint) -> Size? {
  claim result == position_of(endpoint, @route)

  @positions.get(try endpoint.point)
}

// All the paths of a folder, and the one that counts for each service.
pub type Paths { pub readonly routes: List<Route>, charts: Map<Text, Chart> }
  claim every service: Text { @charts.get(service)?.route == route_for(service, @routes) }

pub fn Paths.of(domains: [Domain]) -> Paths {
  claim result.routes == routes_of(domains)

  routes = domains.flat_map(domain => domain.paths.map(path => {
    place = Place { file: domain.place.file, line: path.line }
    Route { place, service: path.service, points: path.points }
  }))

  var charts = Map<Text, Chart>()
  for at, route in routes {
    invariant every service: Text {
      charts.get(service)?.route == route_for(service, routes[..at])
    }

    if not charts.has(route.service) { charts[route.service] = Chart.of(route) }
  }

  Paths { routes, charts }
}

pub fn Paths.place(self, association: Association) -> Placement {
  claim result == placement_of(association, @routes)

  chart = @charts.get(association.service) else return :no_path
  if association.endpoints.any(each => chart.position(each) is none) { return :off_path }
  positions = association.endpoints.filter_map(each => chart.position(each))
  (some(start), some(end)) = (positions.min(), positions.max()) else return :too_few_points
  if start < end { :placed(Span { start, end }) } else { :too_few_points }
}

// No service has two paths, and each association is placed, or else has no path and needs none.
pub spec fn are_kept(domains: [Domain], routes: [Route]) -> Bool {
  services_differ(routes) and every domain in domains {
    every association in domain.associations { is_sound(association, routes) }
  }
}

pub spec fn is_error(problem: Problem, domains: [Domain], routes: [Route]) -> Bool {
  opaque
  is_path_error(problem, routes) or any domain in domains {
    any association in domain.associations {
      is_association_error(problem, domain.place.file, association, routes)
    }
  }
}

pub fn check(domains: [Domain], paths: Paths) -> List<Problem> {
  claim result.is_empty() == are_kept(domains, paths.routes)
  claim every problem: Problem {
    result.has(problem) == is_error(problem, domains, paths.routes)
  }

  check_paths(paths.routes) + domains.flat_map(domain => {
    domain.associations.flat_map(each => check_association(domain.place.file, each, paths))
  })
}

pub spec fn services_differ(routes: [Route]) -> Bool {
  every later in 0..routes.size {
    every earlier in 0..later { routes[earlier].service != routes[later].service }
  }
}

// The problem is at a path whose service an earlier one has, and points to the first of those.
pub spec fn is_path_error(problem: Problem, routes: [Route]) -> Bool {
  any at, route in routes {
    problem.is_at(route.place.file, route.place.line)
      and routes[..at].first_where(earlier => earlier.service == route.service) is some(first)
      and problem.cause == :repeated_path(route.service, first.place)
  }
}

fn check_paths(routes: [Route]) -> List<Problem> {
  claim result.is_empty() == services_differ(routes)
  claim every problem: Problem { result.has(problem) == is_path_error(problem, routes) }

  repeats.find(routes.map(route => copy route.service)).map(repeat => {
    Route { place, service, .. } = routes[repeat.again]
    cause: Cause = :repeated_path(service, routes[repeat.first].place)
    Problem { file: place.file, line: place.line, cause }
  })
}

pub spec fn uses_at(association: Association) -> Bool {
  any endpoint in association.endpoints { endpoint.point is not none }
}

pub spec fn is_sound(association: Association, routes: [Route]) -> Bool {
  match placement_of(association, routes) {
    :no_path => not uses_at(association)
    :off_path | :too_few_points => false
    :placed(_) => true
  }
}

// The problem says why this association isn't placed, on its own line or on an endpoint's.
pub spec fn is_association_error(
  problem: Problem,
  file: Str,
  association: Association,
  routes: [Route],
) -> Bool {
  route = route_for(association.service, routes)
    else return uses_at(association)
      and problem.is_at(file, association.line)
      and problem.cause == :no_path(association.service)

  if placement_of(association, routes) is :too_few_points {
    return problem.is_at(file, association.line) and problem.cause is :too_few_points
  }

  any endpoint in association.endpoints {
    position_of(endpoint, route) is none
      and problem.is_at(file, endpoint.line)
      and problem.cause == :off_path(route.place)
  }
}

fn check_association(file: Str, association: Association, paths: Paths) -> List<Problem> {
  claim result.is_empty() == is_sound(association, paths.routes)
  claim every problem: Problem {
    result.has(problem) == is_association_error(problem, file, association, paths.routes)
  }

  Association { line, service, endpoints, .. } = association
  chart = paths.charts.get(service) else {
    if endpoints.all(endpoint => endpoint.point is none) { return [] }
    return [Problem { file, line, cause: :no_path(service) }]
  }

  if paths.place(association) is :too_few_points {
    return [Problem { file, line, cause: :too_few_points }]
  }

  endpoints.filter(endpoint => chart.position(endpoint) is none).map(endpoint => {
    Problem { file, line: endpoint.line, cause: :off_path(chart.route.place) }
  })
}
