// The rule that `inside` agrees with the path: the domain that it names has to cover the
// association.
import ./domains { Domain }
import ./finder { Finder, relates }
import ./layers { Layer, layers_of, list_layers }
import ./placing { Paths }
import ./problems { Problem }

// The domain has associations on this one's service, all placed, but none covers it.
pub spec fn is_outside(inner: Layer, domain: Text, layers: [Layer]) -> Bool {
  inner.placement is :placed(_)
    and any outer in layers { outer.domain == domain and outer.service == inner.service }
    and every outer in layers {
      if outer.domain == domain and outer.service == inner.service {
        outer.placement is :placed(_) and not relates(outer, :covers, inner)
      }
    }
}

pub spec fn is_kept(layers: [Layer]) -> Bool {
  every inner in layers {
    if inner.inside is some(domain) { not is_outside(inner, domain, layers) }
  }
}

pub spec fn is_error(problem: Problem, layers: [Layer]) -> Bool {
  opaque
  any inner in layers {
    problem.is_at(inner.place.file, inner.place.line)
      and inner.inside is some(domain)
      and is_outside(inner, domain, layers)
      and problem.cause == :not_within(domain)
  }
}

pub fn check(layers: [Layer], domains: [Domain], paths: Paths) -> List<Problem> {
  proved require layers == layers_of(domains, paths.routes)
  claim result.is_empty() == is_kept(layers)
  claim every problem: Problem { result.has(problem) == is_error(problem, layers) }

  if layers.all(layer => layer.inside is none or layer.placement is not :placed(_)) { return [] }
  by_name = layers_by_domain(domains, paths)
  var outers = Map<Text, Outer>()
  for name, own in by_name {
    invariant every done: Text {
      if outers.get(done) is some(outer) {
        are_of_domain(outer.finder.layers, done, layers)
      } else {
        _rest.has(done) or not by_name.has(done)
      }
    }

    outers[name] = Outer.of(own)
  }

  prove every inner in layers {
    if inner.inside is some(name) {
      is_outside(inner, name, layers)
        == (outers.get(name) is some(outer) and is_left_out(inner, outer.finder.layers))
    }
  }

  layers.filter_map(inner => {
    domain = try inner.inside
    outer = try outers.get(domain)
    if outer.leaves_out(inner) { inner.problem(:not_within(domain)) } else { none }
  })
}

// `own` are the layers that have this domain's name.
spec fn are_of_domain(own: [Layer], domain: Text, layers: [Layer]) -> Bool {
  every layer in own { layer.domain == domain and layers.has(layer) }
    and every layer in layers { layer.domain != domain or own.has(layer) }
}

// This goes by domain and not by layer, so that a long name is hashed only once.
fn layers_by_domain(domains: [Domain], paths: Paths) -> Map<Text, List<Layer>> {
  from domains
  claim every name: Text {
    are_of_domain(result.get(name) else [], name, layers_of(domains, paths.routes))
  }

  var by_name = Map<Text, List<Layer>>()
  for at, domain in domains {
    invariant every name: Text {
      are_of_domain(by_name.get(name) else [], name, layers_of(domains[..at], paths.routes))
    }

    spec own = layers_of(domains[at..at + 1], paths.routes)
    prove layers_of(domains[..at + 1], paths.routes) == layers_of(domains[..at], paths.routes) + own
    prove every layer in own { layer.domain == domain.name }
    by_name.get_or_insert(domain.name, []).append(list_layers(domains[at..at + 1], paths))
  }

  by_name
}

// The associations that a domain's name stands for.
type Outer { finder: Finder, is_all_placed: Map<Text, Bool> }
  claim every service: Text {
    @is_all_placed.get(service) == are_all_placed(service, @finder.layers)
  }

// This is none if there are no associations on the service.
spec fn are_all_placed(service: Text, layers: [Layer]) -> Bool? {
  if layers.all(layer => layer.service != service) { return none }
  layers.all(layer => layer.service != service or layer.placement is :placed(_))
}

fn Outer.of(layers: [Layer]) -> Outer {
  claim result.finder.layers == layers

  var is_all_placed = Map<Text, Bool>()
  for at, layer in layers {
    invariant every service: Text {
      is_all_placed.get(service) == are_all_placed(service, layers[..at])
    }

    edit so_far = is_all_placed.get_or_insert(layer.service, true)
    if layer.placement is not :placed(_) { so_far = false }
  }

  Outer { finder: Finder.of(layers), is_all_placed }
}

spec fn is_left_out(inner: Layer, own: [Layer]) -> Bool {
  inner.placement is :placed(_)
    and are_all_placed(inner.service, own) == true
    and every outer in own { not relates(outer, :covers, inner) }
}

fn Outer.leaves_out(self, inner: Layer) -> Bool {
  claim result == is_left_out(inner, @finder.layers)

  inner.placement is :placed(_)
    and @is_all_placed.get(inner.service) == true
    and @finder.first(:covers, inner, @finder.layers.size) is none
}
