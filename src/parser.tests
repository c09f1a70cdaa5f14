const sample = """
  # The eastern operator.
  domain east level 2

  association gold service vlan-100 inside provider  # since May
    endpoint 1
    endpoint 9000
  association silver service vlan-200
  """

fn errors_in(contents: [u8]) -> List<(Int, SyntaxError)> {
  :invalid(bad_lines) = parse("a.domain", contents) else return []
  bad_lines.map(bad => (bad.line, bad.error))
}

test "a file gives its domain, with the line of each part" {
  gold = Association {
    line: 4,
    name: "gold",
    service: "vlan-100",
    inside: "provider",
    endpoints: [Endpoint { line: 5, id: 1 }, Endpoint { line: 6, id: 9000 }],
  }

  silver = Association { line: 7, name: "silver", service: "vlan-200" }
  place = Place { file: "a.domain", line: 2 }
  expect parse("a.domain", sample)
    == :valid(Domain { place, name: "east", level: 2, associations: [gold, silver] })
}

test "a path may come anywhere below `domain`, and doesn't end an association" {
  contents = """
    domain east level 2
    path s a b c
    association gold service s
      endpoint 1 at a
    path at at s  # Any name will do for a point.
      endpoint 2
    """
  :valid(domain) = parse("a.domain", contents) else panic("the file is refused")
  expect domain.paths == [
    ServicePath { line: 2, service: "s", points: ["a", "b", "c"] },
    ServicePath { line: 5, service: "at", points: ["at", "s"] },
  ]

  expect domain.associations[0].endpoints
    == [Endpoint { line: 4, id: 1, point: "a" }, Endpoint { line: 6, id: 2 }]
}

test "tabs, CR LF, a byte-order mark and a comment in Latin-1 change nothing" {
  edited = sample.replace("\n", "\r\n").replace(" ", "\t")
  expect parse("a.domain", concat([byte_order_mark, edited, " # caf", [0xe9]]))
    == parse("a.domain", sample)
}

test "a comment can't hide the lines of a file that ends them with CR alone" {
  expect errors_in("domain a level 1  # ours\rassociation gold service s\r  endpoint 0\r")
    == [(1, :bare_carriage_return)]
  expect errors_in("domain a level 1\nassociation gold service s\n# spare\rendpoint 0\n")
    == [(3, :bare_carriage_return)]
}

test errors_in {
  "domain a level 0"                   => []
  "domain a level 7"                   => []
  "domain a level 8"                   => [(1, :bad_level)]
  "domain a level -1"                  => [(1, :bad_level)]
  "domain a level high"                => [(1, :bad_level)]
  "domain a"                           => [(1, :bad_domain)]
  "domain café level 1"                => [(1, :not_ascii)]
  ""                                   => [(1, :no_domain)]
  "# nothing\n\n"                      => [(1, :no_domain)]
  "\nassociation a service s"          => [(2, :no_domain)]
  "domain a level 1\ndomain b level 2" => [(2, :second_domain)]
  "domain a level 1\nendpoint 1"       => [(2, :endpoint_without_parent)]
  "domain a level 1\npath"             => [(2, :bad_path)]
  "domain a level 1\npath s a A"       => []
  "domain a level 1\npath s a a"       => [(2, :repeated_point)]
  "domain a level 1\npath s a a b#c"   => [(2, :hash_in_word)]
  "domain a level 1\nendpoint x on a"  => [(2, :bad_endpoint)]
}

test "a `#` anywhere in a word but its start is an error" {
  line = "association gold service vlan inside provider"
  at = each(0..=45)
  if at > 0 and line[at - 1] != ' ' {
    expect errors_in("domain a level 1\n{line[..at]}#{line[at..]}") == [(2, :hash_in_word)]
  }
}

test "a character that isn't ASCII outranks a `#` in an earlier word, unless it's in a comment" {
  expect errors_in("domain a#b level é") == [(1, :not_ascii)]
  expect errors_in("domain a#b level 1 #é") == [(1, :hash_in_word)]
}

test "every bad line is reported, and the lines below it aren't blamed" {
  contents = """
    domain a level 1
    asociation gold service s
      endpoint 1
      endpoint 2 3
      endpoint two
      endpoint 99999999999999999999
    association silver service s inside
    """
  expect errors_in(contents) == [
    (2, :unknown_keyword),
    (4, :bad_endpoint),
    (5, :bad_endpoint_id),
    (6, :bad_endpoint_id),
    (7, :bad_association),
  ]
}

test "a damaged file is blamed only on lines that it has" (position: u16, new_byte: u8?) {
  var contents = copy sample.bytes
  index = Int(position) % contents.size
  if new_byte is some(byte) { contents[index] = byte } else { contents.truncate(index) }
  line_count = contents.count(byte => byte == '\n') + 1
  expect errors_in(contents).all(((line, _)) => 1 <= line <= line_count)
}
