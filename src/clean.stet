// What a report that says `clean` guarantees. Each theorem rules out one harm, and is stated on the
// files as they were written, with none of the checks' own definitions. None of this runs.
part proofs/clean

import ./domains { Association, Domain }
import ./endpoints
import ./folder { File }
import ./grammar { Line }
import ./hops { covers, is_placed, path_of, share_a_hop }
import ./layers { as_layer, layers_are_associations }
import ./nesting
import ./placing { routes_of }
import ./report
import ./services { layers_in }
import ./ties

// The harm of wrong nesting. In a clean folder, two associations that share a hop have different
// levels, and the higher covers the lower. So two have the same level only if a file that parses
// has a path which shows that they share no hop.
pub proof fn clean_associations_are_nested(
  files: [File],
  one_domain: Domain,
  one: Association,
  other_domain: Domain,
  other: Association,
) {
  spec found = report.validate(files)

  require found.is_clean()
  require found.domains.has(one_domain), one_domain.associations.has(one)
  require found.domains.has(other_domain), other_domain.associations.has(other)
  require one_domain.place.file != other_domain.place.file or one.line != other.line
  require one.service == other.service

  claim if path_of(one.service, found.domains) is some(path) {
    is_placed(one, path)
      and is_placed(other, path)
      and if share_a_hop(one, other, path) {
        (one_domain.level > other_domain.level and covers(one, other, path))
          or (other_domain.level > one_domain.level and covers(other, one, path))
      }
  } else {
    one_domain.level != other_domain.level
  }

  claim if path_of(one.service, found.domains) is some(path) {
    path.service == one.service and any domain in found.domains {
      domain.paths.has(path) and files.any(file => report.is_written_in(domain, file))
    }
  }

  kept_pairs_are_nested(one, one_domain, other, other_domain, found.domains)
  hops.first_path_is_written(one.service, found.domains)
}

// The harm of a wrong `inside`. In a clean folder, an association has a lower level than each
// domain that it says it's inside, and that monitors its service.
pub proof fn clean_inner_levels_are_lower(
  files: [File],
  inner_domain: Domain,
  inner: Association,
  outer_domain: Domain,
  outer: Association,
) {
  spec found = report.validate(files)

  require found.is_clean()
  require found.domains.has(inner_domain), inner_domain.associations.has(inner)
  require found.domains.has(outer_domain), outer_domain.associations.has(outer)
  require inner.service == outer.service, inner.inside == outer_domain.name

  claim inner_domain.level < outer_domain.level

  kept_inner_levels_are_lower(inner, inner_domain, outer, outer_domain, found.domains)
}

// Each `endpoint` line has an ID from 1 to 8191, and an `association` line comes between any two
// that have the same one.
spec fn have_good_ids(lines: [Line]) -> Bool {
  every at, line in lines {
    if line.meaning is :endpoint(id, _) {
      1 <= id <= 8191 and every earlier in 0..at {
        if lines[earlier].meaning is :endpoint(other, _) and other == id {
          any between in earlier..at { lines[between].meaning is :association(_, _, _) }
        }
      }
    }
  }
}

// The harm, stated on a file's own lines, and not on the domain that was made of them.
pub proof fn clean_files_have_good_ids(files: [File], file: File) {
  require report.validate(files).is_clean(), files.has(file)
  claim file.contents is :bytes(contents) and have_good_ids(grammar.lines_in(contents))

  domain =
    report.validate(files).domains.first_where(each => report.is_written_in(each, file)) else return
  valid_ids_are_written_well(domain.associations)
  joined_ids_are_good(
    [grammar.lines_of(domain)[0]],
    domain.associations.flat_map(each => grammar.lines_of_association(each)),
  )

  if file.contents is :bytes(bytes) { paths_spoil_no_ids(grammar.lines_in(bytes)) }
}

// Wherever a `#` is inside a word of this line, an earlier word or this one began a comment.
spec fn has_no_stray_hash(line: [u8]) -> Bool {
  words = line.word_list()
  every at, word in words {
    if word.has('#') {
      any start in 0..=at { words[start].starts_with("#") }
    }
  }
}

// The harm of a `#`, stated on a file's own bytes. `text` is what follows any byte-order mark.
pub proof fn clean_files_have_no_stray_hash(files: [File], file: File, text: [u8]) {
  require report.validate(files).is_clean(), files.has(file)
  require file.contents is :bytes(contents)
    and text == if contents.starts_with([0xef, 0xbb, 0xbf]) { contents[3..] } else { contents }

  claim every line in text.parts('\n') { has_no_stray_hash(line) }

  readable_lines_have_no_stray_hash(text.parts('\n'))
}
