// A slow, plain model of the rules, written from SPEC.md and README.md. It uses none of the
// program's code. Names are drawn from a few, so that they often meet.

pub type DomainName = east | west | provider
pub type Name = one | two

pub table Id | value: Int {
  too_low    | 0
  lowest     | 1
  middle     | 40
  highest    | 8191
  too_high   | 8192
}

type Level = Int where 0 <= it <= 7
type Ids = List<Id> where it.size <= 3
type Associations = List<Association> where it.size <= 2

pub data Association { name: Name, service: Name, inside: DomainName?, ids: Ids }
pub data Draft { name: DomainName, level: Level, associations: Associations, bad_line: BadLine? }

// A last line that keeps a file from parsing.
pub table BadLine | words: Str {
  unknown_keyword | "oops"
  hash_in_word    | "association spare service one#old"
}

fn Draft.is_broken(self) -> Bool { @bad_line is not none }

// Each association takes four lines, whatever it has, so its line follows from its position.
fn line_of(position: Int) -> Int { 2 + 4 * position }

pub fn Draft.text(self) -> Text {
  var text = "domain {@name} level {@level}\n"
  for each in @associations {
    nesting = if each.inside is some(outer) { " inside {outer}" } else { "" }
    text.add("association {each.name} service {each.service}{nesting}\n")
    for id in each.ids { text.add("  endpoint {id.value}\n") }
    text.add("\n".repeat(3 - each.ids.size))
  }

  if @bad_line is some(bad) { "{text}{bad.words}\n" } else { text }
}

// The file and any line of each error that a folder of these files has, in the order of the report.
// A name that doesn't end in .domain has to be nearly right.
pub fn expected_errors(folder: Map<Text, Draft>) -> List<Text> {
  var checked = copy folder
  checked.retain((file, _) => file.ends_with(".domain"))

  var errors = List<Text>()
  for file in folder.keys().sorted() {
    if checked.has(file) {
      for line in faulty_lines(checked, file).sorted() { errors.push("{file}:{line}") }
    } else {
      errors.push(file)
    }
  }

  errors
}

fn faulty_lines(folder: Map<Text, Draft>, file: Str) -> List<Int> {
  draft = folder[file]
  if draft.is_broken() { return [line_of(draft.associations.size)] }

  var lines = List<Int>()
  if folder.any(
    (path, other) => path < file and not other.is_broken() and other.name == draft.name
  ) {
    lines.push(1)
  }

  for position, association in draft.associations {
    line = line_of(position)
    if draft.associations[..position].any(other => other.name == association.name) {
      lines.push(line)
    }

    var is_tied = false, outer_levels = List<Int>()
    for path, other in folder {
      for other_position, neighbor in other.associations {
        if other.is_broken() or neighbor.service != association.service { continue }
        is_earlier = path < file or (path == file and other_position < position)
        if is_earlier and other.level == draft.level { is_tied = true }
        if association.inside == other.name { outer_levels.push(other.level) }
      }
    }

    if is_tied { lines.push(line) }
    is_enclosed = outer_levels.size > 0 and outer_levels.all(level => level > draft.level)
    if association.inside is not none and not is_enclosed { lines.push(line) }

    for at, id in association.ids {
      if id is :too_low | :too_high { lines.push(line + 1 + at) }
      if association.ids[..at].has(id) { lines.push(line + 1 + at) }
    }
  }

  lines
}

// Whether the last report in `output` has exactly the errors of `folder`.
pub fn ends_with_report_on(output: Str, folder: Map<Text, Draft>) -> Bool {
  [.., closing_line] = output.lines() else return false
  lines = output.lines()[..output.lines().size - 1]
  previous_end = lines.find_last_where(line => line.contains("clean: ")) else -1
  printed = lines[previous_end + 1..].map(line => copy line.cut_text(": ").0)
  expected = expected_errors(folder)
  printed == expected and closing_line.starts_with("clean: ") == expected.is_empty()
}
