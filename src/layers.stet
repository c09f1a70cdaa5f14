// The associations of all the domains as one list, which is how the rules on a service see them.
import ./domains { Association, Domain, Level, Place }
import ./placing { Paths, Placement, Route, placement_of }
import ./problems { Cause, Problem }
import ./spans { Extent }

// An association, with what it takes from its domain and its service's path. The names are
// borrowed, since a domain's may be long and have many associations.
pub data Layer {
  place: Place,
  domain: Str,
  level: Level,
  service: Str,
  inside: Str?,
  placement: Placement,
}

pub fn Layer.extent(self) -> Extent? {
  if @placement is :placed(span) { Extent { level: @level, span } } else { none }
}

pub fn Layer.problem(self, take cause: Cause) -> Problem {
  Problem { file: @place.file, line: @place.line, cause }
}

fn layer_of(domain: Domain, association: Association, paths: Paths) -> Layer {
  from domain, association

  Layer {
    place: Place { file: domain.place.file, line: association.line },
    domain: domain.name,
    level: domain.level,
    service: association.service,
    inside: association.inside,
    placement: paths.place(association),
  }
}

// The claims have their own copy of `layer_of`, so that a slip in it can't change them too.
pub spec fn as_layer(domain: Domain, association: Association, routes: [Route]) -> Layer {
  Association { line, service, inside, .. } = association
  place = Place { file: domain.place.file, line }
  placement = placement_of(association, routes)
  Layer { place, domain: domain.name, level: domain.level, service, inside, placement }
}

pub spec fn layers_of(domains: [Domain], routes: [Route]) -> [Layer] {
  domains.flat_map(domain => domain.associations.map(each => as_layer(domain, each, routes)))
}

pub fn list_layers(domains: [Domain], paths: Paths) -> List<Layer> {
  from domains
  claim result == layers_of(domains, paths.routes)

  domains.flat_map(domain => domain.associations.map(each => layer_of(domain, each, paths)))
}

pub proof fn layers_are_associations(domains: [Domain], routes: [Route]) {
  claim every layer in layers_of(domains, routes) {
    any domain in domains {
      any association in domain.associations { layer == as_layer(domain, association, routes) }
    }
  }

  claim every domain in domains {
    every association in domain.associations {
      layers_of(domains, routes).has(as_layer(domain, association, routes))
    }
  }
}
