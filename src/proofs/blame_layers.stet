// The checks on levels and hops speak of layers. These lemmas say when a layer is at fault, and
// show that its association then is too, and that it then has an error.
part of blame

spec fn layer_for(association: Association, domain: Domain, domains: [Domain]) -> Layer {
  as_layer(domain, association, routes_of(domains))
}

spec fn comes_before(one: Place, next: Place) -> Bool {
  is_before(one.file, one.line, next.file, next.line)
}

spec fn are_ascending(layers: [Layer]) -> Bool {
  every at, layer in layers {
    every earlier in 0..at { comes_before(layers[earlier].place, layer.place) }
  }
}

proof fn layers_ascend(domains: [Domain], routes: [Route]) {
  require are_in_order(domains)
  claim are_ascending(layers_of(domains, routes))

  if domains.size > 0 {
    layers_ascend(domains[..domains.size - 1], routes)
    layers_are_associations(domains[..domains.size - 1], routes)
  }
}

spec fn has_tied_layer(layer: Layer, layers: [Layer]) -> Bool {
  opaque
  any other in layers {
    ties.are_tied(other, layer) and comes_before(other.place, layer.place)
  }
}

spec fn layers_clash(layer: Layer, other: Layer) -> Bool {
  opaque
  relates(other, :encloses_from_below, layer)
    or (comes_before(other.place, layer.place)
      and (relates(other, :crosses, layer) or relates(other, :ties, layer)))
}

spec fn is_faulty_layer(layer: Layer, layers: [Layer]) -> Bool {
  has_tied_layer(layer, layers)
    or inside.level_cause(layer, layers) is not none
    or any other in layers { layers_clash(layer, other) }
    or (layer.inside is some(name) and inside.is_outside(layer, name, layers))
}

spec fn has_wrong_level_or_hops(
  association: Association,
  domain: Domain,
  domains: [Domain],
) -> Bool {
  has_taken_level(association, domain, domains)
    or is_nested_wrongly(association, domain, domains)
    or has_clash(association, domain, domains)
    or is_uncovered(association, domains)
}

proof fn faults_agree(association: Association, domain: Domain, domains: [Domain]) {
  claim is_faulty_layer(layer_for(association, domain, domains), layers_in(domains))
    == has_wrong_level_or_hops(association, domain, domains)

  ties_agree(association, domain, domains)
  inside_agrees(association, domain, domains)
  clashes_agree(association, domain, domains)
  covering_agrees(association, domain, domains)
}

proof fn ties_agree(association: Association, domain: Domain, domains: [Domain]) {
  claim has_tied_layer(layer_for(association, domain, domains), layers_in(domains))
    == has_taken_level(association, domain, domains)

  layers_are_associations(domains, routes_of(domains))
  hops.placement_is_as_written(association, domains)
}

proof fn inside_agrees(association: Association, domain: Domain, domains: [Domain]) {
  claim (inside.level_cause(layer_for(association, domain, domains), layers_in(domains))
      is not none)
    == is_nested_wrongly(association, domain, domains)

  layers_are_associations(domains, routes_of(domains))
}

proof fn clash_agrees(
  one: Association,
  domain: Domain,
  other: Association,
  other_domain: Domain,
  domains: [Domain],
) {
  claim layers_clash(layer_for(one, domain, domains), layer_for(other, other_domain, domains))
    == clashes(one, domain, other, other_domain, domains)

  relations_are_as_written(one, domain, other, other_domain, domains, :crosses)
  relations_are_as_written(one, domain, other, other_domain, domains, :ties)
  relations_are_as_written(one, domain, other, other_domain, domains, :encloses_from_below)
  if one.service == other.service { hops.spans_compare_as_hops(one, other, domains) }
}

proof fn clashes_agree(association: Association, domain: Domain, domains: [Domain]) {
  spec layer = layer_for(association, domain, domains)
  claim layers_in(domains).any(other => layers_clash(layer, other))
    == has_clash(association, domain, domains)

  layers_are_associations(domains, routes_of(domains))
  prove every other_domain in domains {
    every other in other_domain.associations {
      layers_clash(layer, layer_for(other, other_domain, domains))
        == clashes(association, domain, other, other_domain, domains)
    }
  } by {
    clash_agrees(association, domain, other, other_domain, domains)
  }
}

proof fn covering_agrees(association: Association, domain: Domain, domains: [Domain]) {
  spec layer = layer_for(association, domain, domains)
  claim (layer.inside is some(name) and inside.is_outside(layer, name, layers_in(domains)))
    == is_uncovered(association, domains)

  hops.placement_is_as_written(association, domains)
  path = path_of(association.service, domains) else return
  if not is_placed(association, path) { return }
  layers_are_associations(domains, routes_of(domains))
  prove every outer in domains {
    every other in outer.associations {
      if other.service == association.service {
        (layer_for(other, outer, domains).placement is :placed(_)
            and not relates(layer_for(other, outer, domains), :covers, layer))
          == (is_placed(other, path) and not covers(other, association, path))
      }
    }
  } by {
    hops.placement_is_as_written(other, domains)
    hops.spans_compare_as_hops(association, other, domains)
  }
}

spec fn is_layer_error(problem: Problem, layers: [Layer]) -> Bool {
  nesting.is_hop_error(problem, layers)
    or ties.is_error(problem, layers)
    or inside.is_error(problem, layers)
}

proof fn error_has_faulty_layer(problem: Problem, layers: [Layer]) {
  require are_ascending(layers), is_layer_error(problem, layers)
  claim any layer in layers {
    problem.is_at(layer.place.file, layer.place.line) and is_faulty_layer(layer, layers)
  }
}

proof fn faulty_layer_has_error(layer: Layer, layers: [Layer]) {
  require are_ascending(layers), layers.has(layer), is_faulty_layer(layer, layers)
  claim any problem: Problem {
    is_layer_error(problem, layers) and problem.is_at(layer.place.file, layer.place.line)
  }

  at = layers.find(layer) else return

  if inside.level_cause(layer, layers) is some(cause) {
    prove inside.is_level_error(layer.problem(cause), layers)
  } else if layers[..at].first_where(earlier => ties.are_tied(earlier, layer)) is some(first) {
    tie: Cause = :shared_level(layer.service, layer.level, first.place)
    prove ties.is_error(layer.problem(tie), layers)
  } else if layers.find_where(other => layers_clash(layer, other)) is some(clashing) {
    nesting.fault_has_error(at, clashing, layers)
  } else {
    name = layer.inside else return
    prove inside.is_covering_error(layer.problem(:not_within(name)), layers)
  }
}

proof fn layer_error_is_at_fault(problem: Problem, line: Int, domain: Domain, domains: [Domain]) {
  require are_in_order(domains), domains.has(domain)
  require is_layer_error(problem, layers_in(domains)), problem.is_at(domain.place.file, line)
  claim domain.associations.any(
    each => each.line == line and has_wrong_level_or_hops(each, domain, domains)
  )

  layers = layers_in(domains)
  layers_ascend(domains, routes_of(domains))
  error_has_faulty_layer(problem, layers)
  layer = layers.first_where(
    each => problem.is_at(each.place.file, each.place.line) and is_faulty_layer(each, layers)
  ) else return
  layers_are_associations(domains, routes_of(domains))
  prove domain.associations.any(each => layer_for(each, domain, domains) == layer)
  association =
    domain.associations.first_where(each => layer_for(each, domain, domains) == layer) else return
  faults_agree(association, domain, domains)
}

proof fn wrong_level_or_hops_has_error(
  association: Association,
  domain: Domain,
  domains: [Domain],
) {
  require are_in_order(domains), domains.has(domain), domain.associations.has(association)
  require has_wrong_level_or_hops(association, domain, domains)
  claim has_error(association.line, domain, domains)

  layers_are_associations(domains, routes_of(domains))
  layers_ascend(domains, routes_of(domains))
  faults_agree(association, domain, domains)
  faulty_layer_has_error(layer_for(association, domain, domains), layers_in(domains))
}
