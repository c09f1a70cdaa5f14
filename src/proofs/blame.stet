// The checks speak of positions in lists, and blame.stet of files and lines. These lemmas connect
// the two.
part of blame

proof fn association_has_own_line(association: Association, domain: Domain, domains: [Domain]) {
  require domain.has_ascending_lines(), domain.associations.has(association)
  claim is_faulty_line(association.line, domain, domains)
    == is_faulty_association(association, domain, domains)
}

proof fn endpoint_has_own_line(
  endpoint: Endpoint,
  association: Association,
  domain: Domain,
  domains: [Domain],
) {
  require domain.has_ascending_lines(), domain.associations.has(association)
  require association.endpoints.has(endpoint)
  claim is_faulty_line(endpoint.line, domain, domains)
    == is_faulty_endpoint(endpoint, association, domains)
}

proof fn error_is_at_fault(problem: Problem, line: Int, domain: Domain, domains: [Domain]) {
  require are_in_order(domains), domains.has(domain)
  require rules.is_error(problem, domains), problem.is_at(domain.place.file, line)
  claim is_faulty_line(line, domain, domains)

  if is_layer_error(problem, layers_in(domains)) {
    layer_error_is_at_fault(problem, line, domain, domains)
  } else if placing.is_error(problem, domains, routes_of(domains)) {
    placing_error_is_at_fault(problem, line, domain, domains)
  } else {
    prove not services.is_error(problem, domains)
  }
}

spec fn has_error(line: Int, domain: Domain, domains: [Domain]) -> Bool {
  any problem: Problem {
    rules.is_error(problem, domains) and problem.is_at(domain.place.file, line)
  }
}

proof fn is_example(cause: Cause, line: Int, domain: Domain, domains: [Domain]) {
  require rules.is_error(Problem { file: domain.place.file, line, cause }, domains)
  claim has_error(line, domain, domains)
}

proof fn fault_has_error(line: Int, domain: Domain, domains: [Domain]) {
  require are_in_order(domains), domains.has(domain), is_faulty_line(line, domain, domains)
  claim has_error(line, domain, domains)

  if line == domain.place.line and is_faulty_domain(domain, domains) {
    faulty_domain_has_error(domain, domains)
  }

  prove every association in domain.associations {
    if is_faulty_association(association, domain, domains) {
      has_error(association.line, domain, domains)
    }
  } by {
    if has_taken_name(association, domain) { taken_name_has_error(association, domain, domains) }
    if lacks_path_or_points(association, domains) { lack_has_error(association, domain, domains) }
    if has_wrong_level_or_hops(association, domain, domains) {
      wrong_level_or_hops_has_error(association, domain, domains)
    }
  }

  prove every path in domain.paths {
    if is_faulty_path(path, domain, domains) { has_error(path.line, domain, domains) }
  } by {
    faulty_path_has_error(path, domain, domains)
  }

  prove every association in domain.associations {
    every endpoint in association.endpoints {
      if is_faulty_endpoint(endpoint, association, domains) {
        has_error(endpoint.line, domain, domains)
      }
    }
  } by {
    faulty_endpoint_has_error(endpoint, association, domain, domains)
  }
}

proof fn faulty_domain_has_error(domain: Domain, domains: [Domain]) {
  require are_in_order(domains), domains.has(domain), is_faulty_domain(domain, domains)
  claim has_error(domain.place.line, domain, domains)

  at = domains.find(domain) else return
  first = domains[..at].first_where(earlier => earlier.name == domain.name) else return
  is_example(:repeated_domain(domain.name, first.place), domain.place.line, domain, domains)
}

proof fn taken_name_has_error(association: Association, domain: Domain, domains: [Domain]) {
  require are_in_order(domains), domains.has(domain), domain.associations.has(association)
  require has_taken_name(association, domain)
  claim has_error(association.line, domain, domains)

  at = domain.associations.find(association) else return
  first = domain.associations[..at].first_where(above => above.name == association.name) else return
  is_example(:repeated_association(association.name, first.line), association.line, domain, domains)
}

proof fn faulty_endpoint_has_error(
  endpoint: Endpoint,
  association: Association,
  domain: Domain,
  domains: [Domain],
) {
  require are_in_order(domains), domains.has(domain), domain.associations.has(association)
  require association.endpoints.has(endpoint), is_faulty_endpoint(endpoint, association, domains)
  claim has_error(endpoint.line, domain, domains)

  if is_off_path(endpoint, association, domains) {
    off_path_has_error(endpoint, association, domain, domains)
    return
  }

  at = association.endpoints.find(endpoint) else return
  if association.endpoints[..at].first_where(above => above.id == endpoint.id) is some(first) {
    is_example(:repeated_id(endpoint.id, first.line), endpoint.line, domain, domains)
  } else {
    is_example(:id_out_of_range(endpoint.id), endpoint.line, domain, domains)
  }
}
