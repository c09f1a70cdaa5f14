// What an operator can rely on: a line of a file that parses has an error exactly when it's at
// fault. Being at fault is stated here from README.md, on the domains as they were written, and
// with none of the checks' own definitions. None of this runs.
part proofs/blame, proofs/blame_layers, proofs/blame_placing

import ./domains { Association, Domain, Endpoint, Place, ServicePath, are_in_order }
import ./finder { relates }
import ./folder { File }
import ./hops { covers, is_all_on, is_on, is_placed, path_of, share_a_hop }
import ./inside
import ./layers { Layer, as_layer, layers_are_associations, layers_of }
import ./nesting
import ./placing { Route, as_route, routes_of }
import ./problems { Cause, Problem }
import ./report
import ./rules
import ./services { layers_in }
import ./spans { Relation }
import ./ties

spec fn is_faulty_domain(domain: Domain, domains: [Domain]) -> Bool {
  any other in domains {
    other.place.file < domain.place.file and other.name == domain.name
  }
}

spec fn is_faulty_path(path: ServicePath, domain: Domain, domains: [Domain]) -> Bool {
  opaque
  any other_domain in domains {
    any other in other_domain.paths {
      other.service == path.service
        and is_before(other_domain.place.file, other.line, domain.place.file, path.line)
    }
  }
}

spec fn is_faulty_association(association: Association, domain: Domain, domains: [Domain]) -> Bool {
  has_taken_name(association, domain)
    or has_taken_level(association, domain, domains)
    or is_nested_wrongly(association, domain, domains)
    or lacks_path_or_points(association, domains)
    or has_clash(association, domain, domains)
    or is_uncovered(association, domains)
}

spec fn has_taken_name(association: Association, domain: Domain) -> Bool {
  any other in domain.associations {
    other.line < association.line and other.name == association.name
  }
}

// The service has no path, and another association on it has this level, in an earlier file or on
// an earlier line.
spec fn has_taken_level(association: Association, domain: Domain, domains: [Domain]) -> Bool {
  opaque
  path_of(association.service, domains) is none and any other_domain in domains {
    other_domain.level == domain.level and any other in other_domain.associations {
      other.service == association.service
        and is_before(other_domain.place.file, other.line, domain.place.file, association.line)
    }
  }
}

spec fn is_before(file: Text, line: Int, next_file: Text, next_line: Int) -> Bool {
  file < next_file or (file == next_file and line < next_line)
}

// What it says that it's inside doesn't exist, or doesn't have a higher level.
spec fn is_nested_wrongly(association: Association, domain: Domain, domains: [Domain]) -> Bool {
  opaque
  association.inside is not none
    and (not domains.any(outer => is_inside(association, outer))
      or domains.any(outer => is_inside(association, outer) and outer.level <= domain.level))
}

spec fn is_inside(association: Association, outer: Domain) -> Bool {
  association.inside == outer.name
    and any other in outer.associations { other.service == association.service }
}

// It uses `at` with no path, or its endpoints are on the path but at fewer than two points.
spec fn lacks_path_or_points(association: Association, domains: [Domain]) -> Bool {
  opaque
  path = path_of(association.service, domains)
    else return association.endpoints.any(endpoint => endpoint.point is not none)
  is_all_on(association, path) and not is_placed(association, path)
}

spec fn has_clash(association: Association, domain: Domain, domains: [Domain]) -> Bool {
  opaque
  any other_domain in domains {
    any other in other_domain.associations {
      clashes(association, domain, other, other_domain, domains)
    }
  }
}

// The two share a hop. Either the other is earlier, and ties with this one or crosses it, or else
// it has all of this one's hops and more, at a lower level.
spec fn clashes(
  one: Association,
  domain: Domain,
  other: Association,
  other_domain: Domain,
  domains: [Domain],
) -> Bool {
  opaque
  path = path_of(one.service, domains) else return false
  if other.service != one.service or not is_placed(one, path) or not is_placed(other, path) {
    return false
  }

  is_earlier = is_before(other_domain.place.file, other.line, domain.place.file, one.line)
  share_a_hop(one, other, path)
    and ((is_earlier and other_domain.level == domain.level)
      or (is_earlier and not covers(one, other, path) and not covers(other, one, path))
      or (covers(other, one, path)
        and not covers(one, other, path)
        and other_domain.level < domain.level))
}

// What it says that it's inside has associations on the service, all placed, and none covers it.
spec fn is_uncovered(association: Association, domains: [Domain]) -> Bool {
  opaque
  path_of(association.service, domains) is some(path)
    and is_placed(association, path)
    and domains.any(outer => is_inside(association, outer))
    and every outer in domains {
      every other in outer.associations {
        if association.inside == outer.name and other.service == association.service {
          is_placed(other, path) and not covers(other, association, path)
        }
      }
    }
}

spec fn is_faulty_endpoint(
  endpoint: Endpoint,
  association: Association,
  domains: [Domain],
) -> Bool {
  has_wrong_id(endpoint, association) or is_off_path(endpoint, association, domains)
}

spec fn is_off_path(endpoint: Endpoint, association: Association, domains: [Domain]) -> Bool {
  opaque
  path_of(association.service, domains) is some(path) and not is_on(endpoint, path.points)
}

spec fn has_wrong_id(endpoint: Endpoint, association: Association) -> Bool {
  endpoint.id < 1
    or endpoint.id > 8191
    or any other in association.endpoints { other.line < endpoint.line and other.id == endpoint.id }
}

spec fn is_faulty_line(line: Int, domain: Domain, domains: [Domain]) -> Bool {
  (line == domain.place.line and is_faulty_domain(domain, domains))
    or any path in domain.paths { line == path.line and is_faulty_path(path, domain, domains) }
    or any association in domain.associations {
      (line == association.line and is_faulty_association(association, domain, domains))
        or any endpoint in association.endpoints {
          line == endpoint.line and is_faulty_endpoint(endpoint, association, domains)
        }
    }
}

spec fn is_blamed(problems: [Problem], domain: Domain, line: Int) -> Bool {
  any problem in problems { problem.is_at(domain.place.file, line) }
}

pub proof fn exactly_the_faulty_lines_are_blamed(files: [File], domain: Domain, line: Int) {
  spec found = report.validate(files)

  require folder.are_in_order(files), found.domains.has(domain)

  claim is_blamed(found.problems, domain, line) == is_faulty_line(line, domain, found.domains)

  if found.problems.first_where(problem => problem.is_at(domain.place.file, line))
      is some(problem) {
    prove every file in files { not report.is_file_error(problem, file) }
    error_is_at_fault(problem, line, domain, found.domains)
  }

  if is_faulty_line(line, domain, found.domains) { fault_has_error(line, domain, found.domains) }
}

// A sound association is never blamed for a neighbor's fault, or for its endpoints'.
pub proof fn exactly_the_faulty_associations_are_blamed(
  files: [File],
  domain: Domain,
  association: Association,
) {
  spec found = report.validate(files)

  require folder.are_in_order(files), found.domains.has(domain)
  require domain.associations.has(association)

  claim is_blamed(found.problems, domain, association.line)
    == is_faulty_association(association, domain, found.domains)

  exactly_the_faulty_lines_are_blamed(files, domain, association.line)
  association_has_own_line(association, domain, found.domains)
}

pub proof fn exactly_the_faulty_endpoints_are_blamed(
  files: [File],
  domain: Domain,
  association: Association,
  endpoint: Endpoint,
) {
  spec found = report.validate(files)

  require folder.are_in_order(files), found.domains.has(domain)
  require domain.associations.has(association), association.endpoints.has(endpoint)

  claim is_blamed(found.problems, domain, endpoint.line)
    == is_faulty_endpoint(endpoint, association, found.domains)

  exactly_the_faulty_lines_are_blamed(files, domain, endpoint.line)
  endpoint_has_own_line(endpoint, association, domain, found.domains)
}

// The checks' claims say which error an association gets, and whom it names, in terms of `relates`,
// which shares code with the checks. This says what each relation means.
pub proof fn relations_are_as_written(
  one: Association,
  domain: Domain,
  other: Association,
  other_domain: Domain,
  domains: [Domain],
  relation: Relation,
) {
  spec own = as_layer(domain, one, routes_of(domains))
  spec theirs = as_layer(other_domain, other, routes_of(domains))

  claim relates(theirs, relation, own)
    == (one.service == other.service
      and path_of(one.service, domains) is some(path)
      and is_placed(one, path)
      and is_placed(other, path)
      and match relation {
        :covers => covers(other, one, path)
        :crosses => share_a_hop(one, other, path)
          and not covers(one, other, path)
          and not covers(other, one, path)
        :ties => share_a_hop(one, other, path) and other_domain.level == domain.level
        :encloses_from_below => covers(other, one, path)
          and not covers(one, other, path)
          and other_domain.level < domain.level
      })

  hops.placement_is_as_written(one, domains)
  hops.placement_is_as_written(other, domains)
  if one.service == other.service { hops.spans_compare_as_hops(one, other, domains) }
}
