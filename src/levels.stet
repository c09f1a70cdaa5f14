// The rules on levels that don't compare hops. No two associations share a level on a service with
// no path, and on any service, each that says it's inside another has the lower level.
import ./domains { Domain }
import ./layers { Layer, as_layer, layer_of, layers_of }
import ./placing { Paths }
import ./problems { Cause, Problem }
import ./repeats

pub spec fn increase_strictly(layers: [Layer]) -> Bool {
  have_no_ties(layers) and every inner in layers { is_nested_properly(inner, layers) }
}

// The problem is at an association that breaks the rule, and what it says about that one is true.
pub spec fn is_error(problem: Problem, layers: [Layer]) -> Bool {
  opaque
  is_tie_error(problem, layers) or is_nesting_error(problem, layers)
}

pub fn check(layers: [Layer], outers: Outers) -> List<Problem> {
  proved require are_outers(outers, layers)
  claim result.is_empty() == increase_strictly(layers)
  claim every problem: Problem { result.has(problem) == is_error(problem, layers) }

  check_ties(layers) + check_nesting(layers, outers)
}

spec fn have_no_ties(layers: [Layer]) -> Bool {
  every later in 0..layers.size {
    every earlier in 0..later { not are_tied(layers[earlier], layers[later]) }
  }
}

// A tie is blamed on the later association, and points to the first at that level.
pub spec fn is_tie_error(problem: Problem, layers: [Layer]) -> Bool {
  any at, layer in layers {
    problem.is_at(layer.place.file, layer.place.line)
      and layers[..at].first_where(earlier => are_tied(earlier, layer)) is some(first)
      and problem.cause == :shared_level(layer.service, layer.level, first.place)
  }
}

// On a service with a path, ties are left to nesting.stet.
pub spec fn are_tied(earlier: Layer, later: Layer) -> Bool {
  earlier.service == later.service and earlier.level == later.level and later.placement is :no_path
}

fn check_ties(layers: [Layer]) -> List<Problem> {
  claim result.is_empty() == have_no_ties(layers)
  claim every problem: Problem { result.has(problem) == is_tie_error(problem, layers) }

  repeats.find(layers.map(layer => (layer.service, layer.level))).filter_map(repeat => {
    layer = layers[repeat.again]
    if layer.placement is not :no_path { return none }
    layer.problem(:shared_level(layer.service, layer.level, layers[repeat.first].place))
  })
}

spec fn encloses(outer: Layer, inner: Layer) -> Bool {
  inner.inside == outer.domain and outer.service == inner.service
}

// What `inside` names exists, and has a higher level.
spec fn is_nested_properly(inner: Layer, layers: [Layer]) -> Bool {
  (inner.inside is none or any outer in layers { encloses(outer, inner) })
    and every outer in layers {
      if encloses(outer, inner) { inner.level < outer.level }
    }
}

// The first association with the lowest level, of those that this domain has on this service.
pub spec fn lowest_of(layers: [Layer], domain: Text, service: Text) -> Layer? {
  claim if result is some(kept) {
    layers.has(kept) and kept.domain == domain and kept.service == service
  }

  claim every layer in layers {
    if layer.domain == domain and layer.service == service {
      result is some(kept) and kept.level <= layer.level
    }
  }

  last = layers.last() else return none
  earlier = lowest_of(layers[..layers.size - 1], domain, service)
  if last.domain != domain or last.service != service { return earlier }
  if earlier is some(kept) and kept.level <= last.level { kept } else { last }
}

// Wrong nesting is blamed on the association that says `inside`.
pub spec fn is_nesting_error(problem: Problem, layers: [Layer]) -> Bool {
  any inner in layers {
    problem.is_at(inner.place.file, inner.place.line)
      and inside_cause(inner, layers) == problem.cause
  }
}

pub spec fn inside_cause(inner: Layer, layers: [Layer]) -> Cause? {
  outer_domain = try inner.inside
  outer = lowest_of(layers, outer_domain, inner.service)
    else return :no_outer(outer_domain, inner.service)
  if inner.level >= outer.level {
    :level_not_below(inner.level, outer.level, outer.place)
  } else {
    none
  }
}

fn check_nesting(layers: [Layer], outers: Outers) -> List<Problem> {
  proved require are_outers(outers, layers)
  claim result.is_empty() == every inner in layers { is_nested_properly(inner, layers) }
  claim every problem: Problem { result.has(problem) == is_nesting_error(problem, layers) }

  prove every inner in layers { inside_fault(inner, outers) == inside_cause(inner, layers) }
  prove every inner in layers {
    is_nested_properly(inner, layers) == (inside_cause(inner, layers) is none)
  }

  layers.filter_map(inner => inner.problem(try inside_fault(inner, outers)))
}

// What's wrong with the association's `inside`, if anything.
pub fn inside_fault(inner: Layer, outers: Outers) -> Cause? {
  outer_domain = try inner.inside
  outer =
    outers.get(outer_domain)?.get(inner.service) else return :no_outer(outer_domain, inner.service)
  if inner.level < outer.level { return none }
  :level_not_below(inner.level, outer.level, outer.place)
}

// What `inside` refers to, by the domain's name and then the service.
pub type Outers = Map<Text, Map<Text, Layer>>

pub spec fn are_outers(outers: Outers, layers: [Layer]) -> Bool {
  every name: Text, service: Text {
    outers.get(name)?.get(service) == lowest_of(layers, name, service)
  }
}

// If two domains have the same name, which is an error of its own, this keeps the lower level.
pub fn by_domain_and_service(domains: [Domain], paths: Paths) -> Outers {
  claim are_outers(result, layers_of(domains, paths.routes))

  var lowest = Map<Text, Map<Text, Layer>>()
  for at, domain in domains {
    invariant every name: Text, service: Text {
      lowest.get(name)?.get(service)
        == lowest_of(layers_of(domains[..at], paths.routes), name, service)
    }

    spec earlier = layers_of(domains[..at], paths.routes)
    spec own = domain.associations.map(each => as_layer(domain, each, paths.routes))
    prove layers_of(domains[..at + 1], paths.routes) == earlier + own
    proof { other_domains_keep_their_lowest(earlier, own, domain.name) }

    edit by_service = lowest.get_or_insert(domain.name, Map())
    for position, association in domain.associations {
      invariant every service: Text {
        by_service.get(service) == lowest_of(earlier + own[..position], domain.name, service)
      }

      if by_service.get(association.service) is some(kept) and kept.level <= domain.level {
        continue
      }

      by_service[association.service] = layer_of(domain, association, paths)
    }
  }

  lowest
}

proof fn other_domains_keep_their_lowest(earlier: [Layer], added: [Layer], domain: Text) {
  require added.all(layer => layer.domain == domain)
  claim every name: Text, service: Text {
    name == domain or lowest_of(earlier + added, name, service) == lowest_of(earlier, name, service)
  }

  if added.size > 0 {
    other_domains_keep_their_lowest(earlier, added[..added.size - 1], domain)
  }
}
