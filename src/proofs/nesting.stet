// These lemmas show that the three errors on hops are all that can go wrong with the nesting.
part of nesting

proof fn nested_means_no_error(problem: Problem, layers: [Layer]) {
  require are_all_nested(layers)
  claim not is_hop_error(problem, layers)
}

proof fn is_example(cause: Cause, at: Int, layers: [Layer]) {
  require 0 <= at < layers.size, is_cause(cause, at, layers)
  claim any problem: Problem {
    is_hop_error(problem, layers) and problem.is_at(layers[at].place.file, layers[at].place.line)
  }

  prove is_hop_error(layers[at].problem(cause), layers)
}

// Whatever another association does to this one, it gets an error, either here or for `inside`.
pub proof fn fault_has_error(at: Int, other: Int, layers: [Layer]) {
  require 0 <= at < layers.size, 0 <= other < layers.size
  require relates(layers[other], :encloses_from_below, layers[at])
    or (other < at
      and (relates(layers[other], :crosses, layers[at])
        or relates(layers[other], :ties, layers[at])))
  claim inside.level_cause(layers[at], layers) is not none or any problem: Problem {
    is_hop_error(problem, layers) and problem.is_at(layers[at].place.file, layers[at].place.line)
  }

  layer = layers[at]
  if inside.level_cause(layer, layers) is not none { return }
  if layers[..at].first_where(each => relates(each, :crosses, layer)) is some(crossed) {
    is_example(:crossing(crossed.place), at, layers)
  } else if layers[..at].first_where(each => relates(each, :ties, layer)) is some(tied) {
    is_example(:shared_level(layer.service, layer.level, tied.place), at, layers)
  } else if layers.first_where(each => relates(each, :encloses_from_below, layer)) is some(outer) {
    is_example(:level_not_below(layer.level, outer.level, outer.place), at, layers)
  }
}

proof fn no_error_means_nested(layers: [Layer]) {
  require inside.are_below_outers(layers)
  require every problem: Problem { not is_hop_error(problem, layers) }
  claim are_all_nested(layers)

  // So no error for `inside` stands in for one on hops.
  prove every layer in layers { inside.level_cause(layer, layers) is none }
  prove every later in 0..layers.size {
    every earlier in 0..later { are_nested(layers[earlier], layers[later]) }
  } by {
    if relates(layers[later], :encloses_from_below, layers[earlier]) {
      // This is the one fault that's blamed on the earlier of the two.
      fault_has_error(earlier, later, layers)
    } else if not are_nested(layers[earlier], layers[later]) {
      fault_has_error(later, earlier, layers)
    }
  }
}
