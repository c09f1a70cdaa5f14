// The rules on `inside DOMAIN`. That domain has to monitor the same service at a higher level, and
// on a service with a path, one of its associations has to cover the inner one.
import ./finder { relates }
import ./layers { Layer }
import ./outers { Outers, are_outers, lowest_of, named_layers }
import ./problems { Cause, Problem }

pub spec fn are_kept(layers: [Layer]) -> Bool { are_below_outers(layers) and are_covered(layers) }

pub spec fn is_error(problem: Problem, layers: [Layer]) -> Bool {
  is_level_error(problem, layers) or is_covering_error(problem, layers)
}

spec fn is_named_by(outer: Layer, inner: Layer) -> Bool {
  inner.inside == outer.domain and outer.service == inner.service
}

// What `inside` names exists, and has a higher level.
spec fn is_below_outer(inner: Layer, layers: [Layer]) -> Bool {
  (inner.inside is none or any outer in layers { is_named_by(outer, inner) })
    and every outer in layers {
      if is_named_by(outer, inner) { inner.level < outer.level }
    }
}

pub spec fn are_below_outers(layers: [Layer]) -> Bool {
  every inner in layers { is_below_outer(inner, layers) }
}

// A missing outer association, or a wrong level, is blamed on the one that says `inside`.
pub spec fn is_level_error(problem: Problem, layers: [Layer]) -> Bool {
  opaque
  any inner in layers {
    problem.is_at(inner.place.file, inner.place.line)
      and level_cause(inner, layers) == problem.cause
  }
}

pub spec fn level_cause(inner: Layer, layers: [Layer]) -> Cause? {
  outer_domain = try inner.inside
  outer = lowest_of(named_layers(outer_domain, inner.service, layers))
    else return :no_outer(outer_domain, inner.service)
  if inner.level >= outer.level {
    :level_not_below(inner.level, outer.level, outer.place)
  } else {
    none
  }
}

// The domain has associations on this one's service, all placed, but none covers it.
pub spec fn is_outside(inner: Layer, domain: Text, layers: [Layer]) -> Bool {
  inner.placement is :placed(_)
    and any outer in layers { outer.domain == domain and outer.service == inner.service }
    and every outer in layers {
      if outer.domain == domain and outer.service == inner.service {
        outer.placement is :placed(_) and not relates(outer, :covers, inner)
      }
    }
}

spec fn are_covered(layers: [Layer]) -> Bool {
  every inner in layers {
    if inner.inside is some(domain) { not is_outside(inner, domain, layers) }
  }
}

pub spec fn is_covering_error(problem: Problem, layers: [Layer]) -> Bool {
  opaque
  any inner in layers {
    problem.is_at(inner.place.file, inner.place.line)
      and inner.inside is some(domain)
      and is_outside(inner, domain, layers)
      and problem.cause == :not_within(domain)
  }
}

pub fn check(layers: [Layer], outers: Outers) -> List<Problem> {
  proved require are_outers(outers, layers)
  claim result.is_empty() == are_kept(layers)
  claim every problem: Problem { result.has(problem) == is_error(problem, layers) }

  check_levels(layers, outers) + check_covering(layers, outers)
}

fn check_levels(layers: [Layer], outers: Outers) -> List<Problem> {
  proved require are_outers(outers, layers)
  claim result.is_empty() == are_below_outers(layers)
  claim every problem: Problem { result.has(problem) == is_level_error(problem, layers) }

  prove every inner in layers { level_fault(inner, outers) == level_cause(inner, layers) }
  prove every inner in layers {
    is_below_outer(inner, layers) == (level_cause(inner, layers) is none)
  }

  layers.filter_map(inner => inner.problem(try level_fault(inner, outers)))
}

// The error for an `inside` that names nothing, or nothing with a higher level.
pub fn level_fault(inner: Layer, outers: Outers) -> Cause? {
  domain = try inner.inside
  outer = outers.get(domain)?.get(inner.service) else return :no_outer(domain, inner.service)
  if inner.level < outer.lowest.level { return none }
  :level_not_below(inner.level, outer.lowest.level, outer.lowest.place)
}

fn check_covering(layers: [Layer], outers: Outers) -> List<Problem> {
  proved require are_outers(outers, layers)
  claim result.is_empty() == are_covered(layers)
  claim every problem: Problem { result.has(problem) == is_covering_error(problem, layers) }

  prove every inner in layers {
    covering_fault(inner, outers)
      == if inner.inside is some(domain) and is_outside(inner, domain, layers) {
        :not_within(domain)
      } else {
        none
      }
  }

  layers.filter_map(inner => inner.problem(try covering_fault(inner, outers)))
}

// The error for an `inside` that the hops show to be untrue.
fn covering_fault(inner: Layer, outers: Outers) -> Cause? {
  domain = try inner.inside
  extent = try inner.extent()
  outer = try outers.get(domain)?.get(inner.service)
  if outer.leaves_out(extent) { :not_within(domain) } else { none }
}
