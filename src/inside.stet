// The rules on `inside DOMAIN`. That domain has to monitor the same service at a higher level, and
// on a service with a path, one of its associations has to cover the inner one.
import ./domains { Domain }
import ./finder { Finder, relates }
import ./layers { Layer, as_layer, layer_of, layers_of, list_layers }
import ./placing { Paths }
import ./problems { Cause, Problem }

pub spec fn are_kept(layers: [Layer]) -> Bool { are_below_outers(layers) and are_covered(layers) }

pub spec fn is_error(problem: Problem, layers: [Layer]) -> Bool {
  is_level_error(problem, layers) or is_covering_error(problem, layers)
}

pub fn check(layers: [Layer], outers: Outers, domains: [Domain], paths: Paths) -> List<Problem> {
  proved require are_outers(outers, layers), layers == layers_of(domains, paths.routes)
  claim result.is_empty() == are_kept(layers)
  claim every problem: Problem { result.has(problem) == is_error(problem, layers) }

  check_levels(layers, outers) + check_covering(layers, domains, paths)
}

spec fn is_named_by(outer: Layer, inner: Layer) -> Bool {
  inner.inside == outer.domain and outer.service == inner.service
}

// What `inside` names exists, and has a higher level.
spec fn is_below_outer(inner: Layer, layers: [Layer]) -> Bool {
  (inner.inside is none or any outer in layers { is_named_by(outer, inner) })
    and every outer in layers {
      if is_named_by(outer, inner) { inner.level < outer.level }
    }
}

pub spec fn are_below_outers(layers: [Layer]) -> Bool {
  every inner in layers { is_below_outer(inner, layers) }
}

// The first association with the lowest level, of those that this domain has on this service.
pub spec fn lowest_of(layers: [Layer], domain: Text, service: Text) -> Layer? {
  claim if result is some(kept) {
    layers.has(kept) and kept.domain == domain and kept.service == service
  }

  claim every layer in layers {
    if layer.domain == domain and layer.service == service {
      result is some(kept) and kept.level <= layer.level
    }
  }

  last = layers.last() else return none
  earlier = lowest_of(layers[..layers.size - 1], domain, service)
  if last.domain != domain or last.service != service { return earlier }
  if earlier is some(kept) and kept.level <= last.level { kept } else { last }
}

// A missing outer association, or a wrong level, is blamed on the one that says `inside`.
pub spec fn is_level_error(problem: Problem, layers: [Layer]) -> Bool {
  opaque
  any inner in layers {
    problem.is_at(inner.place.file, inner.place.line)
      and level_cause(inner, layers) == problem.cause
  }
}

pub spec fn level_cause(inner: Layer, layers: [Layer]) -> Cause? {
  outer_domain = try inner.inside
  outer = lowest_of(layers, outer_domain, inner.service)
    else return :no_outer(outer_domain, inner.service)
  if inner.level >= outer.level {
    :level_not_below(inner.level, outer.level, outer.place)
  } else {
    none
  }
}

fn check_levels(layers: [Layer], outers: Outers) -> List<Problem> {
  proved require are_outers(outers, layers)
  claim result.is_empty() == are_below_outers(layers)
  claim every problem: Problem { result.has(problem) == is_level_error(problem, layers) }

  prove every inner in layers { level_fault(inner, outers) == level_cause(inner, layers) }
  prove every inner in layers {
    is_below_outer(inner, layers) == (level_cause(inner, layers) is none)
  }

  layers.filter_map(inner => inner.problem(try level_fault(inner, outers)))
}

// The error for an `inside` that names nothing, or nothing with a higher level.
pub fn level_fault(inner: Layer, outers: Outers) -> Cause? {
  outer_domain = try inner.inside
  outer =
    outers.get(outer_domain)?.get(inner.service) else return :no_outer(outer_domain, inner.service)
  if inner.level < outer.level { return none }
  :level_not_below(inner.level, outer.level, outer.place)
}

// What `inside` refers to, by the domain's name and then the service.
pub type Outers = Map<Text, Map<Text, Layer>>

pub spec fn are_outers(outers: Outers, layers: [Layer]) -> Bool {
  every name: Text, service: Text {
    outers.get(name)?.get(service) == lowest_of(layers, name, service)
  }
}

// If two domains have the same name, which is an error of its own, this keeps the lower level.
pub fn by_domain_and_service(domains: [Domain], paths: Paths) -> Outers {
  claim are_outers(result, layers_of(domains, paths.routes))

  var lowest = Map<Text, Map<Text, Layer>>()
  for at, domain in domains {
    invariant every name: Text, service: Text {
      lowest.get(name)?.get(service)
        == lowest_of(layers_of(domains[..at], paths.routes), name, service)
    }

    spec earlier = layers_of(domains[..at], paths.routes)
    spec own = domain.associations.map(each => as_layer(domain, each, paths.routes))
    prove layers_of(domains[..at + 1], paths.routes) == earlier + own
    proof { other_domains_keep_their_lowest(earlier, own, domain.name) }

    edit by_service = lowest.get_or_insert(domain.name, Map())
    for position, association in domain.associations {
      invariant every service: Text {
        by_service.get(service) == lowest_of(earlier + own[..position], domain.name, service)
      }

      if by_service.get(association.service) is some(kept) and kept.level <= domain.level {
        continue
      }

      by_service[association.service] = layer_of(domain, association, paths)
    }
  }

  lowest
}

proof fn other_domains_keep_their_lowest(earlier: [Layer], added: [Layer], domain: Text) {
  require added.all(layer => layer.domain == domain)
  claim every name: Text, service: Text {
    name == domain or lowest_of(earlier + added, name, service) == lowest_of(earlier, name, service)
  }

  if added.size > 0 {
    other_domains_keep_their_lowest(earlier, added[..added.size - 1], domain)
  }
}

// The domain has associations on this one's service, all placed, but none covers it.
pub spec fn is_outside(inner: Layer, domain: Text, layers: [Layer]) -> Bool {
  inner.placement is :placed(_)
    and any outer in layers { outer.domain == domain and outer.service == inner.service }
    and every outer in layers {
      if outer.domain == domain and outer.service == inner.service {
        outer.placement is :placed(_) and not relates(outer, :covers, inner)
      }
    }
}

spec fn are_covered(layers: [Layer]) -> Bool {
  every inner in layers {
    if inner.inside is some(domain) { not is_outside(inner, domain, layers) }
  }
}

pub spec fn is_covering_error(problem: Problem, layers: [Layer]) -> Bool {
  opaque
  any inner in layers {
    problem.is_at(inner.place.file, inner.place.line)
      and inner.inside is some(domain)
      and is_outside(inner, domain, layers)
      and problem.cause == :not_within(domain)
  }
}

fn check_covering(layers: [Layer], domains: [Domain], paths: Paths) -> List<Problem> {
  proved require layers == layers_of(domains, paths.routes)
  claim result.is_empty() == are_covered(layers)
  claim every problem: Problem { result.has(problem) == is_covering_error(problem, layers) }

  if layers.all(layer => layer.inside is none or layer.placement is not :placed(_)) { return [] }
  by_name = layers_by_domain(domains, paths)
  var outers = Map<Text, Outer>()
  for name, own in by_name {
    invariant every done: Text {
      if outers.get(done) is some(outer) {
        are_of_domain(outer.finder.layers, done, layers)
      } else {
        _rest.has(done) or not by_name.has(done)
      }
    }

    outers[name] = Outer.of(own)
  }

  prove every inner in layers {
    if inner.inside is some(name) {
      is_outside(inner, name, layers)
        == (outers.get(name) is some(outer) and is_left_out(inner, outer.finder.layers))
    }
  }

  layers.filter_map(inner => {
    domain = try inner.inside
    outer = try outers.get(domain)
    if outer.leaves_out(inner) { inner.problem(:not_within(domain)) } else { none }
  })
}

// `own` are the layers that have this domain's name.
spec fn are_of_domain(own: [Layer], domain: Text, layers: [Layer]) -> Bool {
  every layer in own { layer.domain == domain and layers.has(layer) }
    and every layer in layers { layer.domain != domain or own.has(layer) }
}

// This goes by domain and not by layer, so that a long name is hashed only once.
fn layers_by_domain(domains: [Domain], paths: Paths) -> Map<Text, List<Layer>> {
  from domains
  claim every name: Text {
    are_of_domain(result.get(name) else [], name, layers_of(domains, paths.routes))
  }

  var by_name = Map<Text, List<Layer>>()
  for at, domain in domains {
    invariant every name: Text {
      are_of_domain(by_name.get(name) else [], name, layers_of(domains[..at], paths.routes))
    }

    spec own = layers_of(domains[at..at + 1], paths.routes)
    prove layers_of(domains[..at + 1], paths.routes) == layers_of(domains[..at], paths.routes) + own
    prove every layer in own { layer.domain == domain.name }
    by_name.get_or_insert(domain.name, []).append(list_layers(domains[at..at + 1], paths))
  }

  by_name
}

// The associations that a domain's name stands for.
type Outer { finder: Finder, is_all_placed: Map<Text, Bool> }
  claim every service: Text {
    @is_all_placed.get(service) == are_all_placed(service, @finder.layers)
  }

// This is none if there are no associations on the service.
spec fn are_all_placed(service: Text, layers: [Layer]) -> Bool? {
  if layers.all(layer => layer.service != service) { return none }
  layers.all(layer => layer.service != service or layer.placement is :placed(_))
}

fn Outer.of(layers: [Layer]) -> Outer {
  claim result.finder.layers == layers

  var is_all_placed = Map<Text, Bool>()
  for at, layer in layers {
    invariant every service: Text {
      is_all_placed.get(service) == are_all_placed(service, layers[..at])
    }

    edit so_far = is_all_placed.get_or_insert(layer.service, true)
    if layer.placement is not :placed(_) { so_far = false }
  }

  Outer { finder: Finder.of(layers), is_all_placed }
}

spec fn is_left_out(inner: Layer, own: [Layer]) -> Bool {
  inner.placement is :placed(_)
    and are_all_placed(inner.service, own) == true
    and every outer in own { not relates(outer, :covers, inner) }
}

fn Outer.leaves_out(self, inner: Layer) -> Bool {
  claim result == is_left_out(inner, @finder.layers)

  inner.placement is :placed(_)
    and @is_all_placed.get(inner.service) == true
    and @finder.first(:covers, inner, @finder.layers.size) is none
}
