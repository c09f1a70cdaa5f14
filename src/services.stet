// Applies the rules that compare the paths and associations of a service, across all the files.
import ./domains { Domain }
import ./inside
import ./layers { Layer, layers_of, list_layers }
import ./nesting
import ./outers { find_outers }
import ./placing { Paths, routes_of }
import ./problems { Problem }
import ./ties

pub spec fn layers_in(domains: [Domain]) -> [Layer] { layers_of(domains, routes_of(domains)) }

pub spec fn are_kept(domains: [Domain]) -> Bool {
  opaque
  placing.are_kept(domains, routes_of(domains))
    and nesting.are_all_nested(layers_in(domains))
    and ties.are_absent(layers_in(domains))
    and inside.are_kept(layers_in(domains))
}

pub spec fn is_error(problem: Problem, domains: [Domain]) -> Bool {
  opaque
  placing.is_error(problem, domains, routes_of(domains))
    or nesting.is_hop_error(problem, layers_in(domains))
    or ties.is_error(problem, layers_in(domains))
    or inside.is_error(problem, layers_in(domains))
}

// Errors on one line are printed in the order that they have here.
pub fn check(domains: [Domain]) -> List<Problem> {
  claim result.is_empty() == are_kept(domains)
  claim every problem: Problem { result.has(problem) == is_error(problem, domains) }

  claim every problem in result {
    any domain in domains { problem.file == domain.place.file }
  } by {
    errors_are_in_the_files(problem, domains)
  }

  paths = Paths.of(domains)
  layers = list_layers(domains, paths)
  outers = find_outers(layers, domains, paths.routes)
  placing.check(domains, paths)
    + nesting.check_hops(layers, outers)
    + ties.check(layers)
    + inside.check(layers, outers)
}

proof fn errors_are_in_the_files(problem: Problem, domains: [Domain]) {
  require is_error(problem, domains)
  claim any domain in domains { problem.file == domain.place.file }

  prove every layer in layers_in(domains) {
    any domain in domains { layer.place.file == domain.place.file }
  }

  prove every route in routes_of(domains) {
    any domain in domains { route.place.file == domain.place.file }
  }
}
