// What a domain file describes. Each part remembers where it was written, for error messages.

pub type Level = Int where 0 <= it <= 7

// `file` is a path below the watched folder. Lines are counted from 1.
pub data Place { file: Text, line: Int }

pub fn Place.text(self) -> Text { "{@file}:{@line}" }

pub data Domain {
  place: Place,
  name: Text,
  level: Level,
  associations: List<Association> = [],
  paths: List<ServicePath> = [],
}

// The switches or ports that a service runs through, in order. It serves the whole folder.
pub data ServicePath { line: Int, service: Text, points: List<Text> }

pub data Association {
  line: Int,
  name: Text,
  service: Text,
  // The domain whose association on the same service encloses this one, if the file says so.
  inside: Text? = none,
  endpoints: List<Endpoint> = [],
}

// The ID is kept as it was written. One that's out of range breaks a rule, but the file still
// parses, so its other mistakes are reported too.
pub data Endpoint { line: Int, id: Int, point: Text? = none }

// Each part of the domain is on a later line than the part before it, so a line stands for one
// part. The paths may come between the others.
pub spec fn Domain.has_ascending_lines(self) -> Bool {
  are_ascending_from(@place.line, @associations)
    and have_own_lines(@paths, @place.line, @associations)
}

pub spec fn have_own_lines(
  paths: [ServicePath],
  domain_line: Int,
  associations: [Association],
) -> Bool {
  every at, path in paths {
    domain_line < path.line
      and every earlier in 0..at { paths[earlier].line < path.line }
      and every association in associations { not association.has_line(path.line) }
  }
}

pub spec fn Association.has_line(self, line: Int) -> Bool {
  @line == line or any endpoint in @endpoints { endpoint.line == line }
}

pub spec fn are_ascending_from(domain_line: Int, associations: [Association]) -> Bool {
  every at, association in associations {
    domain_line < association.line
      and association.has_ascending_lines()
      and every earlier in 0..at { associations[earlier].ends_above(association.line) }
  }
}

pub spec fn Association.has_ascending_lines(self) -> Bool {
  every at, endpoint in @endpoints {
    @line < endpoint.line and every earlier in 0..at { @endpoints[earlier].line < endpoint.line }
  }
}

pub spec fn Association.ends_above(self, line: Int) -> Bool {
  @line < line and every endpoint in @endpoints { endpoint.line < line }
}

// The domains are in order of their files, and their parts are in order of line.
pub spec fn are_in_order(domains: [Domain]) -> Bool {
  every at, domain in domains {
    domain.has_ascending_lines()
      and every earlier in 0..at { domains[earlier].place.file < domain.place.file }
  }
}
