// The format of a domain file, as README.md describes it. The parser is proved to follow this. None
// of it runs, and it shares no function with the parser.
import ./domains { Association, Domain, ServicePath }
import ./parser { SyntaxError }

// What one line says.
pub spec type Meaning =
  | blank
  | domain(name: [u8], level: Int)
  | path(service: [u8], points: [[u8]])
  | association(name: [u8], service: [u8], inside: [u8]?)
  | endpoint(id: Int, point: [u8]?)
  | bad(SyntaxError)

pub spec data Line { number: Int, meaning: Meaning }

// The lines of a file that aren't blank, in order.
pub spec fn lines_in(contents: [u8]) -> [Line] {
  has_byte_order_mark = contents.starts_with([0xef, 0xbb, 0xbf])
  numbered((if has_byte_order_mark { contents[3..] } else { contents }).parts('\n'))
}

pub spec fn numbered(texts: [[u8]]) -> [Line] {
  last = texts.last() else return []
  line = Line { number: texts.size, meaning: meaning_of(last) }
  numbered(texts[..texts.size - 1]) + if line.meaning is :blank { [] } else { [line] }
}

// These lines say just what the domain has. A path may come anywhere among the others, which keep
// their order, so it doesn't end an association.
pub spec fn describe(lines: [Line], domain: Domain) -> Bool {
  without_paths(lines) == lines_of(domain) and only_paths(lines) == lines_of_paths(domain.paths)
}

pub spec fn only_paths(lines: [Line]) -> [Line] {
  lines.filter(line => line.meaning is :path(_, _))
}

pub spec fn without_paths(lines: [Line]) -> [Line] {
  lines.filter(line => line.meaning is not :path(_, _))
}

pub spec fn lines_of_paths(paths: [ServicePath]) -> [Line] {
  paths.map(path => Line { number: path.line, meaning: :path(path.service, path.points) })
}

// The lines that it takes to write a domain, but for its paths. Each association is followed by its
// own endpoints.
pub spec fn lines_of(domain: Domain) -> [Line] {
  [Line { number: domain.place.line, meaning: :domain(domain.name, domain.level) }]
    + domain.associations.flat_map(association => lines_of_association(association))
}

pub spec fn lines_of_association(association: Association) -> [Line] {
  Association { line, name, service, inside, endpoints } = association
  [Line { number: line, meaning: :association(name, service, inside) }]
    + endpoints.map(endpoint => Line {
      number: endpoint.line,
      meaning: :endpoint(endpoint.id, endpoint.point),
    })
}

pub spec data Mistake { line: Int, error: SyntaxError }

// A file's parse errors, in order. Lines are out of place only once all of them can be read.
pub spec fn mistakes_in(contents: [u8]) -> [Mistake] {
  lines = lines_in(contents)
  if unreadable(lines).is_empty() { out_of_place(lines) } else { unreadable(lines) }
}

pub spec fn unreadable(lines: [Line]) -> [Mistake] {
  lines.filter_map(line => {
    if line.meaning is :bad(error) { Mistake { line: line.number, error } } else { none }
  })
}

pub spec fn out_of_place(lines: [Line]) -> [Mistake] {
  last = lines.last() else return [Mistake { line: 1, error: :no_domain }]
  if lines[0].meaning is not :domain(_, _) {
    return [Mistake { line: lines[0].number, error: :no_domain }]
  }

  above = lines[..lines.size - 1]
  if above.is_empty() { return [] }
  out_of_place(above) + match last.meaning {
    :domain(_, _) => [Mistake { line: last.number, error: :second_domain }]
    :endpoint(_, _) if not has_association(above) => [
      Mistake { line: last.number, error: :endpoint_without_parent },
    ]
    else => []
  }
}

pub spec fn has_association(lines: [Line]) -> Bool {
  any line in lines { line.meaning is :association(_, _, _) }
}

// The words of a line, up to the first that begins a comment.
pub spec fn words_in(line: [u8]) -> [[u8]] {
  words = line.word_list()
  words[..words.find_where(word => word.starts_with("#")) else words.size]
}

pub spec fn are_printable(words: [[u8]]) -> Bool {
  every word in words {
    every byte in word { '!' <= byte <= '~' }
  }
}

pub spec fn meaning_of(line: [u8]) -> Meaning {
  opaque
  if line.trim().has('\r') { return :bad(:bare_carriage_return) }
  words = words_in(line)
  if not are_printable(words) { return :bad(:not_ascii) }
  if words.any(word => word.has('#')) { return :bad(:hash_in_word) }
  if words.size == 0 { return :blank }
  if words[0] == "domain" { return domain_line(words) }
  if words[0] == "path" { return path_line(words) }
  if words[0] == "association" { return association_line(words) }
  if words[0] == "endpoint" { return endpoint_line(words) }
  :bad(:unknown_keyword)
}

// domain NAME level LEVEL
spec fn domain_line(words: [[u8]]) -> Meaning {
  if words.size != 4 or words[2] != "level" { return :bad(:bad_domain) }
  level = parsed_int(words[3]) else return :bad(:bad_level)
  if 0 <= level <= 7 { :domain(words[1], level) } else { :bad(:bad_level) }
}

// path SERVICE POINT POINT...
spec fn path_line(words: [[u8]]) -> Meaning {
  if words.size < 4 { return :bad(:bad_path) }
  points = words[2..]
  if has_repeat(points) { :bad(:repeated_point) } else { :path(words[1], points) }
}

pub spec fn has_repeat(points: [[u8]]) -> Bool {
  any later in 0..points.size {
    any earlier in 0..later { points[earlier] == points[later] }
  }
}

// association NAME service SERVICE [inside DOMAIN]
spec fn association_line(words: [[u8]]) -> Meaning {
  if words.size < 4 or words[2] != "service" { return :bad(:bad_association) }
  if words.size == 4 { return :association(words[1], words[3], none) }
  if words.size != 6 or words[4] != "inside" { return :bad(:bad_association) }
  :association(words[1], words[3], words[5])
}

// endpoint ID [at POINT]
spec fn endpoint_line(words: [[u8]]) -> Meaning {
  has_point = words.size == 4 and words[2] == "at"
  if words.size != 2 and not has_point { return :bad(:bad_endpoint) }
  id = parsed_int(words[1]) else return :bad(:bad_endpoint_id)
  if id < -(1 << 63) or id >= 1 << 63 { return :bad(:bad_endpoint_id) }
  :endpoint(id, if has_point { words[3] } else { none })
}
