// The format of a domain file, as README.md describes it. The parser is proved to follow this. None
// of it runs, and it shares no function with the parser.
import ./parser { SyntaxError }

// What one line says.
pub spec type Meaning =
  | blank
  | domain(name: [u8], level: Int)
  | association(name: [u8], service: [u8], inside: [u8]?)
  | endpoint(id: Int)
  | bad(SyntaxError)

// The words of a line, up to the first that begins a comment.
pub spec fn words_in(line: [u8]) -> [[u8]] {
  words = line.word_list()
  words[..words.find_where(word => word.starts_with("#")) else words.size]
}

pub spec fn are_printable(words: [[u8]]) -> Bool {
  every word in words {
    every byte in word { '!' <= byte <= '~' }
  }
}

pub spec fn meaning_of(line: [u8]) -> Meaning {
  opaque
  if line.trim().has('\r') { return :bad(:bare_carriage_return) }
  words = words_in(line)
  if not are_printable(words) { return :bad(:not_ascii) }
  if words.size == 0 { return :blank }
  if words[0] == "domain" { return domain_line(words) }
  if words[0] == "association" { return association_line(words) }
  if words[0] == "endpoint" { return endpoint_line(words) }
  :bad(:unknown_keyword)
}

// domain NAME level LEVEL
spec fn domain_line(words: [[u8]]) -> Meaning {
  if words.size != 4 or words[2] != "level" { return :bad(:bad_domain) }
  level = parsed_int(words[3]) else return :bad(:bad_level)
  if 0 <= level <= 7 { :domain(words[1], level) } else { :bad(:bad_level) }
}

// association NAME service SERVICE [inside DOMAIN]
spec fn association_line(words: [[u8]]) -> Meaning {
  if words.size < 4 or words[2] != "service" { return :bad(:bad_association) }
  if words.size == 4 { return :association(words[1], words[3], none) }
  if words.size != 6 or words[4] != "inside" { return :bad(:bad_association) }
  :association(words[1], words[3], words[5])
}

// endpoint ID
spec fn endpoint_line(words: [[u8]]) -> Meaning {
  if words.size != 2 { return :bad(:bad_endpoint) }
  id = parsed_int(words[1]) else return :bad(:bad_endpoint_id)
  if -(1 << 63) <= id < 1 << 63 { :endpoint(id) } else { :bad(:bad_endpoint_id) }
}
