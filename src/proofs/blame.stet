// The checks speak of positions in lists, and blame.stet of files and lines. These lemmas connect
// the two.
part of blame

proof fn association_has_own_line(association: Association, domain: Domain, domains: [Domain]) {
  require domain.has_ascending_lines(), domain.associations.has(association)
  claim is_faulty_line(association.line, domain, domains)
    == is_faulty_association(association, domain, domains)
}

proof fn endpoint_has_own_line(
  endpoint: Endpoint,
  association: Association,
  domain: Domain,
  domains: [Domain],
) {
  require domain.has_ascending_lines(), domain.associations.has(association)
  require association.endpoints.has(endpoint)
  claim is_faulty_line(endpoint.line, domain, domains)
    == is_faulty_endpoint(endpoint, association, domains)
}

proof fn error_is_at_fault(problem: Problem, line: Int, domain: Domain, domains: [Domain]) {
  require are_in_order(domains), domains.has(domain)
  require rules.is_error(problem, domains), problem.is_at(domain.place.file, line)
  claim is_faulty_line(line, domain, domains)

  if is_layer_error(problem, layers_in(domains)) {
    layer_error_is_at_fault(problem, line, domain, domains)
  } else if placing.is_error(problem, domains, routes_of(domains)) {
    placing_error_is_at_fault(problem, line, domain, domains)
  } else {
    prove not services.is_error(problem, domains)
  }
}

spec fn has_error(line: Int, domain: Domain, domains: [Domain]) -> Bool {
  any problem: Problem {
    rules.is_error(problem, domains) and problem.is_at(domain.place.file, line)
  }
}

proof fn is_example(cause: Cause, line: Int, domain: Domain, domains: [Domain]) {
  require rules.is_error(Problem { file: domain.place.file, line, cause }, domains)
  claim has_error(line, domain, domains)
}

proof fn fault_has_error(line: Int, domain: Domain, domains: [Domain]) {
  require are_in_order(domains), domains.has(domain), is_faulty_line(line, domain, domains)
  claim has_error(line, domain, domains)

  if line == domain.place.line and is_faulty_domain(domain, domains) {
    faulty_domain_has_error(domain, domains)
  }

  prove every association in domain.associations {
    if is_faulty_association(association, domain, domains) {
      has_error(association.line, domain, domains)
    }
  } by {
    if has_taken_name(association, domain) { taken_name_has_error(association, domain, domains) }
    if lacks_path_or_points(association, domains) { lack_has_error(association, domain, domains) }
    if has_wrong_level_or_hops(association, domain, domains) {
      wrong_level_or_hops_has_error(association, domain, domains)
    }
  }

  prove every path in domain.paths {
    if is_faulty_path(path, domain, domains) { has_error(path.line, domain, domains) }
  } by {
    faulty_path_has_error(path, domain, domains)
  }

  prove every association in domain.associations {
    every endpoint in association.endpoints {
      if is_faulty_endpoint(endpoint, association, domains) {
        has_error(endpoint.line, domain, domains)
      }
    }
  } by {
    faulty_endpoint_has_error(endpoint, association, domain, domains)
  }
}

proof fn faulty_domain_has_error(domain: Domain, domains: [Domain]) {
  require are_in_order(domains), domains.has(domain), is_faulty_domain(domain, domains)
  claim has_error(domain.place.line, domain, domains)

  at = domains.find(domain) else return
  first = domains[..at].first_where(earlier => earlier.name == domain.name) else return
  is_example(:repeated_domain(domain.name, first.place), domain.place.line, domain, domains)
}

proof fn taken_name_has_error(association: Association, domain: Domain, domains: [Domain]) {
  require are_in_order(domains), domains.has(domain), domain.associations.has(association)
  require has_taken_name(association, domain)
  claim has_error(association.line, domain, domains)

  at = domain.associations.find(association) else return
  first = domain.associations[..at].first_where(above => above.name == association.name) else return
  is_example(:repeated_association(association.name, first.line), association.line, domain, domains)
}

proof fn faulty_endpoint_has_error(
  endpoint: Endpoint,
  association: Association,
  domain: Domain,
  domains: [Domain],
) {
  require are_in_order(domains), domains.has(domain), domain.associations.has(association)
  require association.endpoints.has(endpoint), is_faulty_endpoint(endpoint, association, domains)
  claim has_error(endpoint.line, domain, domains)

  if is_off_path(endpoint, association, domains) {
    off_path_has_error(endpoint, association, domain, domains)
    return
  }

  at = association.endpoints.find(endpoint) else return
  if association.endpoints[..at].first_where(above => above.id == endpoint.id) is some(first) {
    is_example(:repeated_id(endpoint.id, first.line), endpoint.line, domain, domains)
  } else {
    is_example(:id_out_of_range(endpoint.id), endpoint.line, domain, domains)
  }
}

proof fn joined_ids_are_good(above: [Line], below: [Line]) {
  require have_good_ids(above), have_good_ids(below)
  require below.is_empty() or below[0].meaning is :association(_, _, _)
  claim have_good_ids(above + below)
}

proof fn paths_spoil_no_ids(lines: [Line]) {
  require have_good_ids(grammar.without_paths(lines))
  claim have_good_ids(lines)

  last = lines.last() else return
  above = lines[..lines.size - 1]
  paths_spoil_no_ids(above)
  if last.meaning is :endpoint(id, _) { paths_hide_no_id(id, above) }
}

// An endpoint has this ID, with no `association` line after it.
spec fn is_in_use(id: Int, lines: [Line]) -> Bool {
  claim result == any at, line in lines {
    line.meaning is :endpoint(other, _)
      and other == id
      and every later in at..lines.size { lines[later].meaning is not :association(_, _, _) }
  }

  last = lines.last() else return false
  if last.meaning is :association(_, _, _) { return false }
  (last.meaning is :endpoint(used, _) and used == id) or is_in_use(id, lines[..lines.size - 1])
}

proof fn paths_hide_no_id(id: Int, lines: [Line]) {
  claim is_in_use(id, lines) == is_in_use(id, grammar.without_paths(lines))

  last = lines.last() else return
  above = lines[..lines.size - 1]
  prove grammar.without_paths(lines)
    == grammar.without_paths(above) + if last.meaning is :path(_, _) { [] } else { [last] }
  paths_hide_no_id(id, above)
}

proof fn valid_ids_are_written_well(associations: [Association]) {
  spec lines = associations.flat_map(each => grammar.lines_of_association(each))

  require every association in associations { endpoints.are_valid(association.endpoints) }

  claim have_good_ids(lines)
  claim lines.is_empty() or lines[0].meaning is :association(_, _, _)

  last = associations.last() else return
  above = associations[..associations.size - 1]
  valid_ids_are_written_well(above)
  joined_ids_are_good(
    above.flat_map(each => grammar.lines_of_association(each)),
    grammar.lines_of_association(last),
  )
}

proof fn readable_lines_have_no_stray_hash(texts: [[u8]]) {
  require grammar.unreadable(grammar.numbered(texts)).is_empty()
  claim every text in texts { has_no_stray_hash(text) }

  last = texts.last() else return
  readable_lines_have_no_stray_hash(texts[..texts.size - 1])
  prove has_no_stray_hash(last) by { unfold grammar.meaning_of(last) 1 }
}
