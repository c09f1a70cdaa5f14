// A slow, plain model of the rules, written from SPEC.md, README.md and NOTES.md. It uses none of
// the program's code. Names are drawn from a few, so that they often meet.

pub type DomainName = east | west | provider
pub type Name = one | two

pub table Id | value: Int {
  too_low    | 0
  lowest     | 1
  middle     | 40
  highest    | 8191
  too_high   | 8192
}

pub type Point = p | q | r | s | t

pub table Layout | points: List<Point> {
  short          | [:r, :q]
  long           | [:p, :q, :r, :s, :t]
  shuffled       | [:r, :p, :t, :q, :s]
}

pub type Level = Int where 0 <= it <= 7
type Ids = List<Id> where it.size <= 3
type Points = List<Point> where it.size <= 3
type Associations = List<Association> where it.size <= 2
type Paths = List<(Name, Layout)> where it.size <= 2

// Each endpoint is at the point in its own position, or has no `at` if the points have run out.
pub data Association { name: Name, service: Name, inside: DomainName?, ids: Ids, points: Points }

pub data Draft {
  name: DomainName,
  level: Level,
  associations: Associations,
  paths: Paths = [],
  bad_line: BadLine? = none,
}

// A last line that keeps a file from parsing.
pub table BadLine | words: Str                          | error: Str {
  unknown_keyword | "oops"                              | "expected `domain`, `path`, `association` or `endpoint`"
  hash_in_word    | "association spare service one#old" | "`#` can't be inside a word; put a space before a comment"
}

// Each association takes four lines, whatever it has, so its line follows from its position.
fn line_of(position: Int) -> Int { 2 + 4 * position }

pub fn Draft.text(self) -> Text {
  var text = "domain {@name} level {@level}\n"
  for each in @associations {
    nesting = if each.inside is some(outer) { " inside {outer}" } else { "" }
    text.add("association {each.name} service {each.service}{nesting}\n")
    for at, id in each.ids {
      position = if each.points.get(at) is some(point) { " at {point}" } else { "" }
      text.add("  endpoint {id.value}{position}\n")
    }

    text.add("\n".repeat(3 - each.ids.size))
  }

  for (service, path) in @paths {
    text.add("path {service} {path.points.map(point => "{point}").join(" ")}\n")
  }

  if @bad_line is some(bad) { "{text}{bad.words}\n" } else { text }
}

// A path or an association in a file that parses. `place` is its file and line.
data WrittenPath { place: Text, service: Name, points: List<Point> }

// `hops` is empty unless the association is placed. A hop is named by the point that it leaves.
data Written { place: Text, domain: DomainName, level: Level, service: Name, hops: Set<Point> }

fn Written.covers(self, other: Written) -> Bool { @hops.has_all(other.hops) }

fn hops_of(association: Association, path: [Point]) -> Set<Point> {
  used = association.points.first_items(association.ids.size)
  var hops = Set<Point>()
  if used.size < association.ids.size or used.any(point => not path.has(point)) { return hops }
  for at, point in path {
    if path[..at + 1].any(each => used.has(each)) and path[at + 1..].any(each => used.has(each)) {
      hops.add(point)
    }
  }

  hops
}

// What the files that parse say, in order of file and line.
data Network {
  domains: List<(Text, DomainName)> = [],
  paths: List<WrittenPath> = [],
  associations: List<Written> = [],
}

fn Network.path_for(self, service: Name) -> WrittenPath? {
  @paths.first_where(path => path.service == service)
}

fn network_of(folder: Map<Text, Draft>) -> Network {
  files = folder.keys()
    .sorted()
    .filter(file => file.ends_with(".domain") and folder[file].bad_line is none)
  var network = Network {}
  for file in files {
    draft = folder[file]
    network.domains.push((file, draft.name))
    for at, (service, path) in draft.paths {
      place = "{file}:{line_of(draft.associations.size) + at}"
      network.paths.push(WrittenPath { place, service, points: path.points })
    }
  }

  for file in files {
    draft = folder[file]
    for position, each in draft.associations {
      hops = if network.path_for(each.service) is some(path) {
        hops_of(each, path.points)
      } else {
        Set()
      }

      place = "{file}:{line_of(position)}"
      network.associations.push(Written {
        place,
        domain: draft.name,
        level: draft.level,
        service: each.service,
        hops,
      })
    }
  }

  network
}

// The errors that a folder of these files has, in the order of the report. A name that doesn't end
// in .domain has to be nearly right.
pub fn expected_errors(folder: Map<Text, Draft>) -> List<Text> {
  network = network_of(folder)
  folder.keys().sorted().flat_map(file => errors_in(file, folder[file], network))
}

fn errors_in(file: Str, draft: Draft, network: Network) -> List<Text> {
  if not file.ends_with(".domain") {
    return ["{file}: isn't checked, since its name doesn't end in `.domain`"]
  }

  paths_line = line_of(draft.associations.size)
  if draft.bad_line is some(bad) {
    return ["{file}:{paths_line + draft.paths.size}: {bad.error}"]
  }

  var errors = List<Text>()
  if network.domains.first_where(((_, name)) => name == draft.name) is some((first, _))
      and first != file {
    errors.push("{file}:1: domain {draft.name} is already defined, at {first}:1")
  }

  for position, association in draft.associations {
    line = line_of(position)
    for error in placing_errors(association, network)
        + level_errors("{file}:{line}", association, network) {
      errors.push("{file}:{line}: {error}")
    }

    if draft.associations[..position].find_where(other => other.name == association.name)
        is some(first) {
      errors.push(
        "{file}:{line}: association {association.name} is already defined in this domain, on line {line_of(first)}"
      )
    }

    for at in 0..association.ids.size {
      for error in endpoint_errors(at, association, line, network) {
        errors.push("{file}:{line + 1 + at}: {error}")
      }
    }
  }

  for at, (service, _) in draft.paths {
    place = "{file}:{paths_line + at}"
    if network.path_for(service) is some(first) and first.place != place {
      errors.push("{place}: service {service} already has a path, at {first.place}")
    }
  }

  errors
}

fn placing_errors(association: Association, network: Network) -> List<Text> {
  used = association.points.first_items(association.ids.size)
  path = network.path_for(association.service) else {
    if used.is_empty() { return [] }
    return ["no file that parses has a path for service {association.service}"]
  }

  are_on_path = used.size == association.ids.size and used.all(point => path.points.has(point))
  if are_on_path and Set.of(used).size < 2 {
    ["association needs endpoints at two different points"]
  } else {
    []
  }
}

fn level_errors(place: Str, association: Association, network: Network) -> List<Text> {
  peers = network.associations.filter(other => other.service == association.service)
  at = peers.find_where(other => other.place == place) else panic("its file parses")
  own = peers[at]
  has_path = network.path_for(own.service) is not none
  var errors = List<Text>()

  sharing = peers[..at].filter(other => other.hops.has_any(own.hops))
  if sharing.first_where(other => not other.covers(own) and not own.covers(other)) is some(first) {
    errors.push("crosses the association at {first.place}")
  }

  rivals = if has_path { sharing[..] } else { peers[..at] }
  if rivals.first_where(other => other.level == own.level) is some(first) {
    errors.push("service {own.service} is already monitored at level {own.level}, by {first.place}")
  }

  named = peers.filter(other => association.inside == other.domain)
  lowest_named = named.filter(other => other.level <= own.level).min_by(other => other.level)
  first_covering = peers.first_where(other => {
    own.hops.size > 0
      and other.covers(own)
      and other.hops.size > own.hops.size
      and other.level < own.level
  })

  if (lowest_named else first_covering) is some(outer) {
    errors.push(
      "level {own.level} must be below level {outer.level} of the outer association, at {outer.place}"
    )
  }

  if association.inside is some(domain) {
    if named.is_empty() {
      errors.push("no file that parses has a domain {domain} that monitors service {own.service}")
    } else if own.hops.size > 0
        and named.all(other => other.hops.size > 0 and not other.covers(own)) {
      errors.push("isn't within any association of domain {domain}")
    }
  }

  errors
}

fn endpoint_errors(
  at: Int,
  association: Association,
  association_line: Int,
  network: Network,
) -> List<Text> {
  var errors = List<Text>()
  if network.path_for(association.service) is some(path)
      and not path.points.any(point => association.points.get(at) == point) {
    errors.push("endpoint isn't at a point on the path at {path.place}")
  }

  id = association.ids[at]
  if id is :too_low | :too_high { errors.push("endpoint ID {id.value} is outside 1 to 8191") }
  if association.ids[..at].find(id) is some(first) {
    errors.push(
      "endpoint ID {id.value} is already used in this association, on line {association_line + 1 + first}"
    )
  }

  errors
}

// Whether an error is printed with these paths for --only. No name in the model has a colon.
fn is_printed(error: Str, only: [Str]) -> Bool {
  (file, some(rest)) = error.cut(':') else panic("an error begins with its file")
  if only.is_empty() or rest.starts_with(" ") { return true }
  only.any(path => file.split('/').list().starts_with(path.trim_suffix("/").split('/').list()))
}

// Whether the last report in `output` has exactly the errors of `folder` that `only` leaves in.
pub fn ends_with_report_on(output: Str, folder: Map<Text, Draft>, only: [Str] = []) -> Bool {
  [.., closing_line] = output.lines() else return false
  lines = output.lines()[..output.lines().size - 1]
  previous_end = lines.find_last_where(line => line.contains("clean: ")) else -1
  printed = lines[previous_end + 1..].map(line => copy line)
  errors = expected_errors(folder)
  expected = errors.filter(error => is_printed(error, only))
  if errors.is_empty() {
    return printed.is_empty() and closing_line.starts_with("clean: ")
  }

  printed == expected and closing_line == "not clean: {expected.size.with_noun("error", "errors")}"
}
