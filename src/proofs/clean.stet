// These lemmas lead from what the checks claim to the theorems in clean.stet.
part of clean

proof fn kept_pairs_are_nested(
  one: Association,
  one_domain: Domain,
  other: Association,
  other_domain: Domain,
  domains: [Domain],
) {
  require services.are_kept(domains)
  require domains.has(one_domain), one_domain.associations.has(one)
  require domains.has(other_domain), other_domain.associations.has(other)
  require one_domain.place.file != other_domain.place.file or one.line != other.line
  require one.service == other.service
  claim if path_of(one.service, domains) is some(path) {
    is_placed(one, path)
      and is_placed(other, path)
      and if share_a_hop(one, other, path) {
        (one_domain.level > other_domain.level and covers(one, other, path))
          or (other_domain.level > one_domain.level and covers(other, one, path))
      }
  } else {
    one_domain.level != other_domain.level
  }

  layers_are_associations(domains, routes_of(domains))
  first = layers_in(domains).find(as_layer(one_domain, one, routes_of(domains))) else return
  second = layers_in(domains).find(as_layer(other_domain, other, routes_of(domains))) else return
  prove nesting.are_all_nested(layers_in(domains)) and ties.are_absent(layers_in(domains))
  prove placing.is_sound(one, routes_of(domains)) and placing.is_sound(other, routes_of(domains))
  prove nesting.are_nested(layers_in(domains)[first], layers_in(domains)[second])
  hops.placement_is_as_written(one, domains)
  hops.placement_is_as_written(other, domains)
  hops.spans_compare_as_hops(one, other, domains)
}

proof fn kept_inner_levels_are_lower(
  inner: Association,
  inner_domain: Domain,
  outer: Association,
  outer_domain: Domain,
  domains: [Domain],
) {
  require services.are_kept(domains)
  require domains.has(inner_domain), inner_domain.associations.has(inner)
  require domains.has(outer_domain), outer_domain.associations.has(outer)
  require inner.service == outer.service, inner.inside == outer_domain.name
  claim inner_domain.level < outer_domain.level

  prove layers_in(domains).has(as_layer(inner_domain, inner, routes_of(domains)))
  prove layers_in(domains).has(as_layer(outer_domain, outer, routes_of(domains)))
}

proof fn joined_ids_are_good(above: [Line], below: [Line]) {
  require have_good_ids(above), have_good_ids(below)
  require below.is_empty() or below[0].meaning is :association(_, _, _)
  claim have_good_ids(above + below)
}

proof fn paths_spoil_no_ids(lines: [Line]) {
  require have_good_ids(grammar.without_paths(lines))
  claim have_good_ids(lines)

  last = lines.last() else return
  above = lines[..lines.size - 1]
  paths_spoil_no_ids(above)
  if last.meaning is :endpoint(id, _) { paths_hide_no_id(id, above) }
}

// An endpoint has this ID, with no `association` line after it.
spec fn is_in_use(id: Int, lines: [Line]) -> Bool {
  claim result == any at, line in lines {
    line.meaning is :endpoint(other, _)
      and other == id
      and every later in at..lines.size { lines[later].meaning is not :association(_, _, _) }
  }

  last = lines.last() else return false
  if last.meaning is :association(_, _, _) { return false }
  (last.meaning is :endpoint(used, _) and used == id) or is_in_use(id, lines[..lines.size - 1])
}

proof fn paths_hide_no_id(id: Int, lines: [Line]) {
  claim is_in_use(id, lines) == is_in_use(id, grammar.without_paths(lines))

  last = lines.last() else return
  above = lines[..lines.size - 1]
  prove grammar.without_paths(lines)
    == grammar.without_paths(above) + if last.meaning is :path(_, _) { [] } else { [last] }
  paths_hide_no_id(id, above)
}

proof fn valid_ids_are_written_well(associations: [Association]) {
  spec lines = associations.flat_map(each => grammar.lines_of_association(each))

  require every association in associations { endpoints.are_valid(association.endpoints) }

  claim have_good_ids(lines)
  claim lines.is_empty() or lines[0].meaning is :association(_, _, _)

  last = associations.last() else return
  above = associations[..associations.size - 1]
  valid_ids_are_written_well(above)
  joined_ids_are_good(
    above.flat_map(each => grammar.lines_of_association(each)),
    grammar.lines_of_association(last),
  )
}

proof fn readable_lines_have_no_stray_hash(texts: [[u8]]) {
  require grammar.unreadable(grammar.numbered(texts)).is_empty()
  claim every text in texts { has_no_stray_hash(text) }

  last = texts.last() else return
  readable_lines_have_no_stray_hash(texts[..texts.size - 1])
  prove has_no_stray_hash(last) by { unfold grammar.meaning_of(last) 1 }
}
