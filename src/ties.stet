// The rule that no two associations share a level on a service with no path. On a service with one,
// ties are left to nesting.stet.
import ./layers { Layer }
import ./problems { Problem }
import ./repeats

pub spec fn are_tied(earlier: Layer, later: Layer) -> Bool {
  earlier.service == later.service and earlier.level == later.level and later.placement is :no_path
}

pub spec fn are_absent(layers: [Layer]) -> Bool {
  every later in 0..layers.size {
    every earlier in 0..later { not are_tied(layers[earlier], layers[later]) }
  }
}

// A tie is blamed on the later association, and points to the first at that level.
pub spec fn is_error(problem: Problem, layers: [Layer]) -> Bool {
  opaque
  any at, layer in layers {
    problem.is_at(layer.place.file, layer.place.line)
      and layers[..at].first_where(earlier => are_tied(earlier, layer)) is some(first)
      and problem.cause == :shared_level(layer.service, layer.level, first.place)
  }
}

pub fn check(layers: [Layer]) -> List<Problem> {
  claim result.is_empty() == are_absent(layers)
  claim every problem: Problem { result.has(problem) == is_error(problem, layers) }

  repeats.find(layers.map(layer => (layer.service, layer.level))).filter_map(repeat => {
    layer = layers[repeat.again]
    if layer.placement is not :no_path { return none }
    layer.problem(:shared_level(layer.service, layer.level, layers[repeat.first].place))
  })
}
