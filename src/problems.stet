// The errors that a folder can have, and how each is worded.
import printf
import system { FsError }
import ./domains { Level, Place }
import ./parser { SyntaxError }

// `line` is none for an error about a whole file or folder.
pub data Problem { file: Text, line: Int?, cause: Cause }

pub spec fn Problem.is_at(self, file: Str, line: Int) -> Bool { @file == file and @line == line }

pub type Cause =
  | unreadable(FsError)
  | misnamed
  | syntax(SyntaxError)
  | id_out_of_range(id: Int)
  | repeated_id(id: Int, first_line: Int)
  | repeated_domain(name: Text, first: Place)
  | repeated_association(name: Text, first_line: Int)
  | repeated_path(service: Text, first: Place)
  | no_path(service: Text)
  | off_path(path: Place)
  | too_few_points
  | crossing(first: Place)
  | shared_level(service: Text, level: Level, first: Place)
  | level_not_below(level: Level, outer_level: Level, outer: Place)
  | no_outer(domain: Text, service: Text)
  | not_within(domain: Text)

// One line, as in `east.domain:4: what's wrong`.
pub fn Problem.text(self) -> Text {
  // It's a single line, whatever the file is called.
  claim not result.has('\n')

  // It can't pass for a report's closing line, whatever the file is called.
  claim not result.starts_with("clean: ") and not result.starts_with("not clean: ")

  // The error's own file and line come first.
  claim if @line is some(number) {
    plain = printf.replace_control_chars("{@file}:{number}: {@cause.message()}")
    result
      == if plain.starts_with("clean: ") or plain.starts_with("not clean: ") {
        "./{plain}"
      } else {
        plain
      }
  }

  position = if @line is some(number) { "{@file}:{number}" } else { @file }

  // A file's name may have a line break or an escape in it, which could pass for another line.
  text = printf.replace_control_chars("{position}: {@cause.message()}")
  if text.starts_with("clean: ") or text.starts_with("not clean: ") { "./{text}" } else { text }
}

fn Cause.message(self) -> Text {
  match self {
    :unreadable(:link) => "symbolic links aren't followed, so what this leads to isn't checked"
    :unreadable(:changed) => "kept changing while it was read, so it isn't checked"
    :unreadable(:too_large) => "isn't checked, since it's larger than 16 MiB"
    :unreadable(reason) => "can't be read: {reason}"
    :misnamed => "isn't checked, since its name doesn't end in `.domain`"
    :syntax(error) => error.message
    :id_out_of_range(id) => "endpoint ID {id} is outside 1 to 8191"
    :repeated_id(id, first_line) =>
      "endpoint ID {id} is already used in this association, on line {first_line}"
    :repeated_domain(name, first) => "domain {name} is already defined, at {first.text()}"
    :repeated_association(name, first_line) =>
      "association {name} is already defined in this domain, on line {first_line}"
    :repeated_path(service, first) => "service {service} already has a path, at {first.text()}"
    :no_path(service) => "no file that parses has a path for service {service}"
    :off_path(path) => "endpoint isn't at a point on the path at {path.text()}"
    :too_few_points => "association needs endpoints at two different points"
    :crossing(first) => "crosses the association at {first.text()}"
    :shared_level(service, level, first) =>
      "service {service} is already monitored at level {level}, by {first.text()}"
    :level_not_below(level, outer_level, outer) =>
      "level {level} must be below level {outer_level} of the outer association, at {outer.text()}"
    :no_outer(domain, service) =>
      "no file that parses has a domain {domain} that monitors service {service}"
    :not_within(domain) => "isn't within any association of domain {domain}"
  }
}
