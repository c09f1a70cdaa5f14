// The checks speak of positions in lists, and blame.stet of files and lines. These lemmas connect
// the two.
part of blame

proof fn association_has_own_line(association: Association, domain: Domain, domains: [Domain]) {
  require domain.has_ascending_lines(), domain.associations.has(association)
  claim is_faulty_line(association.line, domain, domains)
    == is_faulty_association(association, domain, domains)
}

proof fn endpoint_has_own_line(
  endpoint: Endpoint,
  association: Association,
  domain: Domain,
  domains: [Domain],
) {
  require domain.has_ascending_lines(), domain.associations.has(association)
  require association.endpoints.has(endpoint)
  claim is_faulty_line(endpoint.line, domain, domains) == is_faulty_endpoint(endpoint, association)
}

proof fn layers_are_associations(domains: [Domain]) {
  claim every layer in layers_of(domains, routes_of(domains)) {
    any domain in domains {
      any association in domain.associations {
        layer == as_layer(domain, association, routes_of(domains))
      }
    }
  }

  claim every domain in domains {
    every association in domain.associations {
      layers_of(domains, routes_of(domains)).has(as_layer(domain, association, routes_of(domains)))
    }
  }
}

spec fn are_ascending(layers: [Layer]) -> Bool {
  every at, layer in layers {
    every earlier in 0..at {
      is_before(
        layers[earlier].place.file,
        layers[earlier].place.line,
        layer.place.file,
        layer.place.line,
      )
    }
  }
}

proof fn layers_ascend(domains: [Domain]) {
  require are_in_order(domains)
  claim are_ascending(layers_of(domains, routes_of(domains)))

  if domains.size > 0 {
    layers_ascend(domains[..domains.size - 1])
    layers_are_associations(domains[..domains.size - 1])
  }
}

proof fn error_is_at_fault(problem: Problem, line: Int, domain: Domain, domains: [Domain]) {
  require are_in_order(domains), domains.has(domain)
  require rules.is_error(problem, domains), problem.is_at(domain.place.file, line)
  claim is_faulty_line(line, domain, domains)

  layers_are_associations(domains)
  layers_ascend(domains)

  prove if levels.is_nesting_error(problem, layers_of(domains, routes_of(domains))) {
    domain.associations.any(each => each.line == line and is_nested_wrongly(each, domain, domains))
  }
}

spec fn has_error(line: Int, domain: Domain, domains: [Domain]) -> Bool {
  any problem: Problem {
    rules.is_error(problem, domains) and problem.is_at(domain.place.file, line)
  }
}

proof fn is_example(cause: Cause, line: Int, domain: Domain, domains: [Domain]) {
  require rules.is_error(Problem { file: domain.place.file, line, cause }, domains)
  claim has_error(line, domain, domains)
}

proof fn fault_has_error(line: Int, domain: Domain, domains: [Domain]) {
  require are_in_order(domains), domains.has(domain), is_faulty_line(line, domain, domains)
  claim has_error(line, domain, domains)

  if line == domain.place.line and is_faulty_domain(domain, domains) {
    faulty_domain_has_error(domain, domains)
  }

  prove every association in domain.associations {
    if is_faulty_association(association, domain, domains) {
      has_error(association.line, domain, domains)
    }
  } by {
    if has_taken_name(association, domain) { taken_name_has_error(association, domain, domains) }
    if has_taken_level(association, domain, domains) {
      taken_level_has_error(association, domain, domains)
    }

    if is_nested_wrongly(association, domain, domains) {
      wrong_nesting_has_error(association, domain, domains)
    }
  }

  prove every association in domain.associations {
    every endpoint in association.endpoints {
      if is_faulty_endpoint(endpoint, association) { has_error(endpoint.line, domain, domains) }
    }
  } by {
    faulty_endpoint_has_error(endpoint, association, domain, domains)
  }
}

proof fn faulty_domain_has_error(domain: Domain, domains: [Domain]) {
  require are_in_order(domains), domains.has(domain), is_faulty_domain(domain, domains)
  claim has_error(domain.place.line, domain, domains)

  at = domains.find(domain) else return
  first = domains[..at].first_where(earlier => earlier.name == domain.name) else return
  is_example(:repeated_domain(domain.name, first.place), domain.place.line, domain, domains)
}

proof fn taken_name_has_error(association: Association, domain: Domain, domains: [Domain]) {
  require are_in_order(domains), domains.has(domain), domain.associations.has(association)
  require has_taken_name(association, domain)
  claim has_error(association.line, domain, domains)

  at = domain.associations.find(association) else return
  first = domain.associations[..at].first_where(above => above.name == association.name) else return
  is_example(:repeated_association(association.name, first.line), association.line, domain, domains)
}

proof fn taken_level_has_error(association: Association, domain: Domain, domains: [Domain]) {
  require are_in_order(domains), domains.has(domain), domain.associations.has(association)
  require has_taken_level(association, domain, domains)
  claim has_error(association.line, domain, domains)

  layers_are_associations(domains)
  layers_ascend(domains)
  layer = as_layer(domain, association, routes_of(domains))
  at = layers_of(domains, routes_of(domains)).find(layer) else return
  first = layers_of(domains, routes_of(domains))[..at]
      .first_where(earlier => levels.are_tied(earlier, layer))
    else return
  is_example(
    :shared_level(layer.service, layer.level, first.place),
    association.line,
    domain,
    domains,
  )
}

proof fn wrong_nesting_has_error(association: Association, domain: Domain, domains: [Domain]) {
  require domains.has(domain), domain.associations.has(association)
  require is_nested_wrongly(association, domain, domains)
  claim has_error(association.line, domain, domains)

  layers_are_associations(domains)
  outer_name = association.inside else return
  if levels.lowest_of(layers_of(domains, routes_of(domains)), outer_name, association.service)
      is some(outer) {
    is_example(
      :level_not_below(domain.level, outer.level, outer.place),
      association.line,
      domain,
      domains,
    )
  } else {
    is_example(:no_outer(outer_name, association.service), association.line, domain, domains)
  }
}

proof fn faulty_endpoint_has_error(
  endpoint: Endpoint,
  association: Association,
  domain: Domain,
  domains: [Domain],
) {
  require are_in_order(domains), domains.has(domain), domain.associations.has(association)
  require association.endpoints.has(endpoint), is_faulty_endpoint(endpoint, association)
  claim has_error(endpoint.line, domain, domains)

  at = association.endpoints.find(endpoint) else return
  if association.endpoints[..at].first_where(above => above.id == endpoint.id) is some(first) {
    is_example(:repeated_id(endpoint.id, first.line), endpoint.line, domain, domains)
  } else {
    is_example(:id_out_of_range(endpoint.id), endpoint.line, domain, domains)
  }
}

proof fn joined_ids_are_good(above: [Line], below: [Line]) {
  require have_good_ids(above), have_good_ids(below)
  require below.is_empty() or below[0].meaning is :association(_, _, _)
  claim have_good_ids(above + below)
}

proof fn valid_ids_are_written_well(associations: [Association]) {
  spec lines = associations.flat_map(each => grammar.lines_of_association(each))

  require every association in associations { endpoints.are_valid(association.endpoints) }

  claim have_good_ids(lines)
  claim lines.is_empty() or lines[0].meaning is :association(_, _, _)

  last = associations.last() else return
  above = associations[..associations.size - 1]
  valid_ids_are_written_well(above)
  joined_ids_are_good(
    above.flat_map(each => grammar.lines_of_association(each)),
    grammar.lines_of_association(last),
  )
}

proof fn readable_lines_have_no_stray_hash(texts: [[u8]]) {
  require grammar.unreadable(grammar.numbered(texts)).is_empty()
  claim every text in texts { has_no_stray_hash(text) }

  last = texts.last() else return
  readable_lines_have_no_stray_hash(texts[..texts.size - 1])
  prove has_no_stray_hash(last) by { unfold grammar.meaning_of(last) 1 }
}
