// These lemmas show that the errors of placing.stet are at just the lines that are at fault.
part of blame

proof fn routes_are_paths(domains: [Domain]) {
  claim every route in routes_of(domains) {
    any domain in domains {
      any path in domain.paths { route == as_route(domain, path) }
    }
  }

  claim every domain in domains {
    every path in domain.paths { routes_of(domains).has(as_route(domain, path)) }
  }
}

proof fn routes_ascend(domains: [Domain]) {
  require are_in_order(domains)
  claim every at, route in routes_of(domains) {
    every earlier in 0..at { comes_before(routes_of(domains)[earlier].place, route.place) }
  }

  if domains.size > 0 {
    routes_ascend(domains[..domains.size - 1])
    routes_are_paths(domains[..domains.size - 1])
  }
}

proof fn path_error_is_at_fault(problem: Problem, line: Int, domain: Domain, domains: [Domain]) {
  require are_in_order(domains), domains.has(domain)
  require placing.is_path_error(problem, routes_of(domains)), problem.is_at(domain.place.file, line)
  claim any path in domain.paths { line == path.line and is_faulty_path(path, domain, domains) }

  routes_are_paths(domains)
  routes_ascend(domains)
}

proof fn endpoints_agree(association: Association, domains: [Domain]) {
  claim every endpoint in association.endpoints {
    is_off_path(endpoint, association, domains)
      == (placing.route_for(association.service, routes_of(domains)) is some(route)
        and placing.position_of(endpoint, route) is none)
  }

  hops.route_is_first_path(association.service, domains)
}

proof fn association_error_is_at_fault(
  problem: Problem,
  file: Text,
  association: Association,
  domains: [Domain],
) {
  require placing.is_association_error(problem, file, association, routes_of(domains))
  claim (problem.is_at(file, association.line) and lacks_path_or_points(association, domains))
    or any endpoint in association.endpoints {
      problem.is_at(file, endpoint.line) and is_off_path(endpoint, association, domains)
    }

  hops.route_is_first_path(association.service, domains)
}

proof fn placing_error_is_at_fault(problem: Problem, line: Int, domain: Domain, domains: [Domain]) {
  require are_in_order(domains), domains.has(domain)
  require placing.is_error(problem, domains, routes_of(domains)),
    problem.is_at(domain.place.file, line)
  claim is_faulty_line(line, domain, domains)

  if placing.is_path_error(problem, routes_of(domains)) {
    path_error_is_at_fault(problem, line, domain, domains)
    return
  }

  file = domain.place.file
  prove domain.associations.any(
    each => placing.is_association_error(problem, file, each, routes_of(domains))
  )
  association = domain.associations.first_where(
    each => placing.is_association_error(problem, file, each, routes_of(domains))
  ) else return
  association_error_is_at_fault(problem, file, association, domains)
}

proof fn is_placing_example(
  cause: Cause,
  line: Int,
  association: Association,
  domain: Domain,
  domains: [Domain],
) {
  spec problem = Problem { file: domain.place.file, line, cause }

  require domains.has(domain), domain.associations.has(association)
  require placing.is_association_error(problem, domain.place.file, association, routes_of(domains))

  claim has_error(line, domain, domains)
}

proof fn faulty_path_has_error(path: ServicePath, domain: Domain, domains: [Domain]) {
  require are_in_order(domains), domains.has(domain), domain.paths.has(path)
  require is_faulty_path(path, domain, domains)
  claim has_error(path.line, domain, domains)

  routes = routes_of(domains)
  routes_ascend(domains)
  at = routes.find(as_route(domain, path)) else return
  prove any other in routes {
    other.service == path.service and comes_before(other.place, routes[at].place)
  }

  first = routes[..at].first_where(earlier => earlier.service == path.service) else return
  problem = Problem {
    file: domain.place.file,
    line: path.line,
    cause: :repeated_path(path.service, first.place),
  }

  prove placing.is_path_error(problem, routes)
}

proof fn lack_has_error(association: Association, domain: Domain, domains: [Domain]) {
  require domains.has(domain), domain.associations.has(association)
  require lacks_path_or_points(association, domains)
  claim has_error(association.line, domain, domains)

  hops.route_is_first_path(association.service, domains)
  cause: Cause = if path_of(association.service, domains) is none {
    :no_path(association.service)
  } else {
    :too_few_points
  }

  is_placing_example(cause, association.line, association, domain, domains)
}

proof fn off_path_has_error(
  endpoint: Endpoint,
  association: Association,
  domain: Domain,
  domains: [Domain],
) {
  require domains.has(domain), domain.associations.has(association)
  require association.endpoints.has(endpoint), is_off_path(endpoint, association, domains)
  claim has_error(endpoint.line, domain, domains)

  endpoints_agree(association, domains)
  route = placing.route_for(association.service, routes_of(domains)) else return
  is_placing_example(:off_path(route.place), endpoint.line, association, domain, domains)
}
