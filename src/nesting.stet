// The rules on how the placed associations of a service are nested. Two that share no hop may have
// any levels.
part proofs/nesting

import ./finder { Finder, relates }
import ./inside
import ./layers { Layer }
import ./outers { Outers, are_outers }
import ./problems { Cause, Problem }

// If the two share a hop, their levels differ and the higher covers the lower.
pub spec fn are_nested(one: Layer, other: Layer) -> Bool {
  (some(a), some(b)) = (one.extent(), other.extent()) else return true
  if one.service != other.service or not a.span.shares_hop(b.span) { return true }
  (a.level > b.level and a.span.covers(b.span)) or (b.level > a.level and b.span.covers(a.span))
}

pub spec fn are_all_nested(layers: [Layer]) -> Bool {
  every later in 0..layers.size {
    every earlier in 0..later { are_nested(layers[earlier], layers[later]) }
  }
}

pub spec fn is_hop_error(problem: Problem, layers: [Layer]) -> Bool {
  opaque
  any at, layer in layers {
    problem.is_at(layer.place.file, layer.place.line) and is_cause(problem.cause, at, layers)
  }
}

// A crossing or a tie is blamed on the later association, and a wrong level on the inner one. Each
// points to the first other that causes it.
pub spec fn is_cause(cause: Cause, at: Int, layers: [Layer]) -> Bool {
  layer = layers.get(at) else return false
  (layers[..at].first_where(other => relates(other, :crosses, layer)) is some(crossed)
      and cause == :crossing(crossed.place))
    or (layers[..at].first_where(other => relates(other, :ties, layer)) is some(tied)
      and cause == :shared_level(layer.service, layer.level, tied.place))
    or (layers.first_where(other => relates(other, :encloses_from_below, layer)) is some(outer)
      and inside.level_cause(layer, layers) is not some(:level_not_below(_, _, _))
      and cause == :level_not_below(layer.level, outer.level, outer.place))
}

pub fn check_hops(layers: [Layer], outers: Outers) -> List<Problem> {
  proved require are_outers(outers, layers)
  claim if inside.are_below_outers(layers) { result.is_empty() == are_all_nested(layers) }
  claim every problem: Problem { result.has(problem) == is_hop_error(problem, layers) }

  others = Finder.of(layers)
  var problems = List<Problem>()
  for at, layer in layers {
    invariant every problem: Problem {
      problems.has(problem) == any done in 0..at {
        problem.is_at(layers[done].place.file, layers[done].place.line)
          and is_cause(problem.cause, done, layers)
      }
    }

    if layer.placement is not :placed(_) { continue }
    problems.append(causes_of(at, others, outers).map(cause => layer.problem(cause)))
  }

  prove if problems.is_empty() and inside.are_below_outers(layers) { are_all_nested(layers) } by {
    no_error_means_nested(layers)
  }

  prove if are_all_nested(layers) { problems.is_empty() } by {
    if problems.first() is some(first) { nested_means_no_error(first, layers) }
  }

  problems
}

fn causes_of(at: Size, others: Finder, outers: Outers) -> List<Cause> {
  require at < others.layers.size
  proved require are_outers(outers, others.layers)
  claim every cause: Cause { result.has(cause) == is_cause(cause, at, others.layers) }

  layer = others.layers[at]
  var causes = List<Cause>()
  if others.first(:crosses, layer, at) is some(first) { causes.push(:crossing(first.place)) }

  if others.first(:ties, layer, at) is some(first) {
    causes.push(:shared_level(layer.service, layer.level, first.place))
  }

  if others.first(:encloses_from_below, layer, others.layers.size) is some(first)
      and inside.level_fault(layer, outers) is not some(:level_not_below(_, _, _)) {
    causes.push(:level_not_below(layer.level, first.level, first.place))
  }

  causes
}
