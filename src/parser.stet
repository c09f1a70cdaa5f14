// Reads one domain file, whose format is in README.md.
must only panic explicitly

import ./domains { Association, Domain, Endpoint, Level, Place, ServicePath }
import ./grammar { Line, Meaning, Mistake }
import ./repeats

pub table SyntaxError     | message: Str {
  bare_carriage_return    | "a line must end with LF or CR LF, and not with CR alone"
  not_ascii               | "only a comment may have characters other than printable ASCII"
  hash_in_word            | "`#` can't be inside a word; put a space before a comment"
  unknown_keyword         | "expected `domain`, `path`, `association` or `endpoint`"
  bad_domain              | "expected `domain NAME level LEVEL`"
  bad_level               | "the level must be a number from 0 to 7"
  bad_path                | "expected `path SERVICE POINT POINT...`"
  repeated_point          | "a path can't name a point twice"
  bad_association         | "expected `association NAME service SERVICE [inside DOMAIN]`"
  bad_endpoint            | "expected `endpoint ID [at POINT]`"
  bad_endpoint_id         | "the endpoint ID must be a number from 1 to 8191"
  no_domain               | "the file must begin with `domain NAME level LEVEL`"
  second_domain           | "a file can have only one domain"
  endpoint_without_parent | "an endpoint must come after its `association` line"
}

pub data BadLine { line: Int, error: SyntaxError }

// A file with a bad line gives no domain at all, so no part of it can reach the other checks.
pub type Parsed = valid(Domain) | invalid(List<BadLine>)

// What one line says.
type Statement =
  | domain(name: Text, level: Level)
  | path(service: Text, points: List<Text>)
  | association(name: Text, service: Text, inside: Text?)
  | endpoint(id: Int, point: Text?)

spec fn Statement.meaning(self) -> Meaning {
  match self {
    :domain(name, level) => :domain(name, level)
    :path(service, points) => :path(service, points)
    :association(name, service, inside) => :association(name, service, inside)
    :endpoint(id, point) => :endpoint(id, point)
  }
}

spec fn as_lines(statements: [(Int, Statement)]) -> [Line] {
  statements.map(((number, statement)) => Line { number, meaning: statement.meaning() })
}

spec fn as_mistakes(bad_lines: [BadLine]) -> [Mistake] {
  bad_lines.map(bad => Mistake { line: bad.line, error: bad.error })
}

spec fn are_ascending(statements: [(Int, Statement)]) -> Bool {
  every later in 0..statements.size {
    every earlier in 0..later { statements[earlier].0 < statements[later].0 }
  }
}

const byte_order_mark: [u8] = [0xef, 0xbb, 0xbf]

pub fn parse(file: Str, contents: [u8]) -> Parsed {
  // A file is rejected exactly when it has a parse error, and then gets all of them and no other.
  claim (result is :valid(_)) == grammar.mistakes_in(contents).is_empty()
  claim if result is :invalid(reasons) { as_mistakes(reasons) == grammar.mistakes_in(contents) }

  // Writing the domain out again gives the file's own lines, with their numbers. So nothing is
  // dropped, added, changed or put under the wrong parent.
  claim if result is :valid(domain) {
    domain.place.file == file and grammar.describe(grammar.lines_in(contents), domain)
  }

  claim if result is :valid(domain) { domain.has_ascending_lines() }

  texts = (contents.strip_prefix(byte_order_mark) else contents).split('\n').list()
  var statements = List<(Int, Statement)>(), bad_lines = List<BadLine>()
  for index, text in texts {
    invariant as_mistakes(bad_lines) == grammar.unreadable(grammar.numbered(texts[..index]))
    invariant if bad_lines.is_empty() { as_lines(statements) == grammar.numbered(texts[..index]) }
    invariant are_ascending(statements) and statements.all(((number, _)) => number <= index)

    line = index + 1
    statement = parse_line(text) catch error {
      bad_lines.push(BadLine { line, error })
      continue
    }

    if statement is some(found) { statements.push((line, found)) }
  }

  // The order of the lines is judged only when each can be read. Otherwise one misspelled
  // `association` would also be blamed on all of its endpoints.
  if bad_lines.is_empty() { assemble(file, statements) } else { :invalid(bad_lines) }
}

// Returns none for a line that's blank or only a comment.
fn parse_line(text: [u8]) -> Statement? {
  claim if fails error { grammar.meaning_of(text) == :bad(error) }
  claim if succeeds {
    grammar.meaning_of(text) == if result is some(statement) { statement.meaning() } else { :blank }
  }

  // An editor may show a CR as a line break. A comment would then hide the lines that follow it.
  if text.trim().has('\r') { fail SyntaxError.bare_carriage_return }

  // `s#old` may be meant as `s` and a comment, so it can't be taken for a name of its own.
  words = words_before_comment(text)
  if words.any(word => word.has('#')) { fail SyntaxError.hash_in_word }

  match words {
    [] => none
    ["domain", name, "level", level] => :domain(name, parse_level(level))
    ["domain", ..] => fail SyntaxError.bad_domain
    ["path", service, _, _, ..] => :path(service, parse_points(words[2..]))
    ["path", ..] => fail SyntaxError.bad_path
    ["association", name, "service", service] => :association(name, service, none)
    ["association", name, "service", service, "inside", outer] => :association(name, service, outer)
    ["association", ..] => fail SyntaxError.bad_association
    ["endpoint", id] => :endpoint(parse_id(id), none)
    ["endpoint", id, "at", point] => :endpoint(parse_id(id), point)
    ["endpoint", ..] => fail SyntaxError.bad_endpoint
    else => fail SyntaxError.unknown_keyword
  }
}

// Words are printable ASCII, so that an invisible character can't split one service into two that
// look alike, and so that any name is safe to print.
fn words_before_comment(text: [u8]) -> List<Str> {
  claim succeeds == grammar.are_printable(grammar.words_in(text))
  claim if succeeds { result == grammar.words_in(text) } else { fails :not_ascii }

  var words = List<Str>()
  for word in text.words() {
    if word.starts_with("#") { break }
    if not word.all(byte => byte is '!'..='~') { fail SyntaxError.not_ascii }
    words.push(word.utf8() else panic("ASCII is valid UTF-8"))
  }

  words
}

fn parse_level(word: Str) -> Level {
  number = word.to_int() else fail SyntaxError.bad_level
  Level.of(number) else fail SyntaxError.bad_level
}

fn parse_points(words: [Str]) -> List<Text> {
  claim succeeds == not grammar.has_repeat(words)
  claim if succeeds { result == words } else { fails :repeated_point }

  if not repeats.find(words).is_empty() { fail SyntaxError.repeated_point }
  words.map(word => copy word)
}

fn parse_id(word: Str) -> Int { word.to_int() else fail SyntaxError.bad_endpoint_id }

// Puts each endpoint in the association above it, and the associations and paths in the file's
// domain.
fn assemble(file: Str, statements: [(Int, Statement)]) -> Parsed {
  spec lines = as_lines(statements)
  claim (result is :valid(_)) == grammar.out_of_place(lines).is_empty()
  claim if result is :invalid(reasons) { as_mistakes(reasons) == grammar.out_of_place(lines) }
  claim if result is :valid(domain) {
    domain.place.file == file and grammar.describe(lines, domain)
  }

  claim if result is :valid(domain) and are_ascending(statements) { domain.has_ascending_lines() }

  [(first_line, :domain(name, level)), ..] = statements
    else return :invalid([BadLine { line: statements.first()?.0 else 1, error: :no_domain }])

  var associations = List<Association>(), paths = List<ServicePath>(), bad_lines = List<BadLine>()
  for at in 1..statements.size {
    invariant as_mistakes(bad_lines) == grammar.out_of_place(lines[..at])
    invariant associations.is_empty() == not grammar.has_association(lines[..at])
    invariant if bad_lines.is_empty() {
      associations.flat_map(each => grammar.lines_of_association(each))
        == grammar.without_paths(lines[1..at])
    }

    invariant grammar.lines_of_paths(paths) == grammar.only_paths(lines[1..at])
    invariant if are_ascending(statements) {
      domains.are_ascending_from(first_line, associations)
        and associations.all(each => each.ends_above(statements[at - 1].0 + 1))
        and domains.have_own_lines(paths, first_line, associations)
        and paths.all(path => path.line <= statements[at - 1].0)
    }

    (line, statement) = statements[at]
    match statement {
      :domain(_, _) => bad_lines.push(BadLine { line, error: :second_domain })
      :path(service, points) => paths.push(ServicePath { line, service, points })
      :association(called, service, inside) =>
        associations.push(Association { line, name: called, service, inside })
      :endpoint(id, point) => if edit associations.last() is some(parent) {
        parent.endpoints.push(Endpoint { line, id, point })
      } else {
        bad_lines.push(BadLine { line, error: :endpoint_without_parent })
      }
    }
  }

  if not bad_lines.is_empty() { return :invalid(bad_lines) }
  :valid(Domain { place: Place { file, line: first_line }, name, level, associations, paths })
}
