// The rule that the associations on one service have strictly increasing levels, from the innermost
// to the outermost. Such an order exists exactly when no two of them share a level, and each that
// says it's inside another has the lower level.
import ./domains { Association, Domain, Level, Place }
import ./problems { Cause, Problem }
import ./repeats

// An association, with what it takes from its domain. The domain's name is borrowed, since it may
// be long and have many associations.
pub data Layer { place: Place, domain: Str, level: Level, service: Text, inside: Text? }

fn layer_of(domain: Domain, association: Association) -> Layer {
  Layer {
    place: Place { file: domain.place.file, line: association.line },
    domain: domain.name,
    level: domain.level,
    service: association.service,
    inside: association.inside,
  }
}

// The claims have their own copy of `layer_of`, so that a slip in it can't change them too.
pub spec fn as_layer(domain: Domain, association: Association) -> Layer {
  Association { line, service, inside, .. } = association
  place = Place { file: domain.place.file, line }
  Layer { place, domain: domain.name, level: domain.level, service, inside }
}

pub spec fn layers_of(domains: [Domain]) -> [Layer] {
  domains.flat_map(domain => domain.associations.map(each => as_layer(domain, each)))
}

pub spec fn increase_strictly(domains: [Domain]) -> Bool {
  have_no_ties(layers_of(domains))
    and every inner in layers_of(domains) { is_nested_properly(inner, layers_of(domains)) }
}

// The problem is at an association that breaks the rule, and what it says about that one is true.
pub spec fn is_error(problem: Problem, domains: [Domain]) -> Bool {
  is_tie_error(problem, layers_of(domains)) or is_nesting_error(problem, layers_of(domains))
}

pub fn check(domains: [Domain]) -> List<Problem> {
  claim result.is_empty() == increase_strictly(domains)
  claim every problem: Problem { result.has(problem) == is_error(problem, domains) }

  layers = domains.flat_map(domain => domain.associations.map(each => layer_of(domain, each)))
  check_ties(layers) + check_nesting(layers, domains)
}

spec fn have_no_ties(layers: [Layer]) -> Bool {
  every later in 0..layers.size {
    every earlier in 0..later {
      layers[earlier].service != layers[later].service
        or layers[earlier].level != layers[later].level
    }
  }
}

// A tie is blamed on the later association, and points to the first at that level.
pub spec fn is_tie_error(problem: Problem, layers: [Layer]) -> Bool {
  any at, layer in layers {
    problem.is_at(layer.place.file, layer.place.line)
      and layers[..at].first_where(earlier => are_tied(earlier, layer)) is some(first)
      and problem.cause == :shared_level(layer.service, layer.level, first.place)
  }
}

pub spec fn are_tied(one: Layer, other: Layer) -> Bool {
  one.service == other.service and one.level == other.level
}

fn check_ties(layers: [Layer]) -> List<Problem> {
  claim result.is_empty() == have_no_ties(layers)
  claim every problem: Problem { result.has(problem) == is_tie_error(problem, layers) }

  repeats.find(layers.map(layer => (layer.service, layer.level))).map(repeat => {
    Layer { place, service, level, .. } = layers[repeat.again]
    first = layers[repeat.first].place
    Problem { file: place.file, line: place.line, cause: :shared_level(service, level, first) }
  })
}

spec fn encloses(outer: Layer, inner: Layer) -> Bool {
  inner.inside == outer.domain and outer.service == inner.service
}

// What `inside` names exists, and has a higher level.
spec fn is_nested_properly(inner: Layer, layers: [Layer]) -> Bool {
  (inner.inside is none or any outer in layers { encloses(outer, inner) })
    and every outer in layers {
      if encloses(outer, inner) { inner.level < outer.level }
    }
}

// The first association with the lowest level, of those that this domain has on this service.
pub spec fn lowest_of(layers: [Layer], domain: Text, service: Text) -> Layer? {
  claim if result is some(kept) {
    layers.has(kept) and kept.domain == domain and kept.service == service
  }

  claim every layer in layers {
    if layer.domain == domain and layer.service == service {
      result is some(kept) and kept.level <= layer.level
    }
  }

  last = layers.last() else return none
  earlier = lowest_of(layers[..layers.size - 1], domain, service)
  if last.domain != domain or last.service != service { return earlier }
  if earlier is some(kept) and kept.level <= last.level { kept } else { last }
}

// Wrong nesting is blamed on the association that says `inside`.
pub spec fn is_nesting_error(problem: Problem, layers: [Layer]) -> Bool {
  any inner in layers {
    problem.is_at(inner.place.file, inner.place.line)
      and inner.inside is some(outer_domain)
      and if lowest_of(layers, outer_domain, inner.service) is some(outer) {
        inner.level >= outer.level
          and problem.cause == :level_not_below(inner.level, outer.level, outer.place)
      } else {
        problem.cause == :no_outer(outer_domain, inner.service)
      }
  }
}

fn check_nesting(layers: [Layer], domains: [Domain]) -> List<Problem> {
  proved require layers == layers_of(domains)
  claim result.is_empty() == every inner in layers { is_nested_properly(inner, layers) }
  claim every problem: Problem { result.has(problem) == is_nesting_error(problem, layers) }

  outers = by_domain_and_service(domains)
  prove every inner in layers {
    is_nested_properly(inner, layers)
      == (inner.inside is not some(name)
        or (lowest_of(layers, name, inner.service) is some(outer) and inner.level < outer.level))
  }

  layers.filter_map(inner => {
    outer_domain = try inner.inside
    cause: Cause = if outers.get(outer_domain)?.get(inner.service) is some(outer) {
      if inner.level < outer.level { return none }
      :level_not_below(inner.level, outer.level, outer.place)
    } else {
      :no_outer(outer_domain, inner.service)
    }

    Problem { file: inner.place.file, line: inner.place.line, cause }
  })
}

// If two domains have the same name, which is an error of its own, this keeps the lower level.
fn by_domain_and_service(domains: [Domain]) -> Map<Text, Map<Text, Layer>> {
  claim every name: Text, service: Text {
    result.get(name)?.get(service) == lowest_of(layers_of(domains), name, service)
  }

  var lowest = Map<Text, Map<Text, Layer>>()
  for at, domain in domains {
    invariant every name: Text, service: Text {
      lowest.get(name)?.get(service) == lowest_of(layers_of(domains[..at]), name, service)
    }

    spec earlier = layers_of(domains[..at])
    spec own = domain.associations.map(each => as_layer(domain, each))
    prove layers_of(domains[..at + 1]) == earlier + own
    proof { other_domains_keep_their_lowest(earlier, own, domain.name) }

    edit by_service = lowest.get_or_insert(domain.name, Map())
    for position, association in domain.associations {
      invariant every service: Text {
        by_service.get(service) == lowest_of(earlier + own[..position], domain.name, service)
      }

      if by_service.get(association.service) is some(kept) and kept.level <= domain.level {
        continue
      }

      by_service[association.service] = layer_of(domain, association)
    }
  }

  lowest
}

proof fn other_domains_keep_their_lowest(earlier: [Layer], added: [Layer], domain: Text) {
  require added.all(layer => layer.domain == domain)
  claim every name: Text, service: Text {
    name == domain or lowest_of(earlier + added, name, service) == lowest_of(earlier, name, service)
  }

  if added.size > 0 {
    other_domains_keep_their_lowest(earlier, added[..added.size - 1], domain)
  }
}

// The harm, stated on the domains as they were written: of two associations on one service, neither
// has the other's level, and one that's inside the other never has the higher level.
pub proof fn clean_levels_never_clash(
  domains: [Domain],
  one_domain: Domain,
  one: Association,
  other_domain: Domain,
  other: Association,
) {
  require increase_strictly(domains)
  require domains.has(one_domain), one_domain.associations.has(one)
  require domains.has(other_domain), other_domain.associations.has(other)
  require one_domain.place.file != other_domain.place.file or one.line != other.line
  require one.service == other.service
  claim one_domain.level != other_domain.level
  claim if one.inside == other_domain.name { one_domain.level < other_domain.level }
}
