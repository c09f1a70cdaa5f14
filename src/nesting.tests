import ./report { errors_in, report_on }

// A domain whose associations on service s are each given as the two points of its endpoints.
fn domain_with(heading: Str, associations: [Str], inside: Str = "") -> Text {
  var text = "domain {heading}\n"
  for number, ends in associations {
    text.add("association m{number} service s {inside}\n")
    for at, point in ends.words().list() { text.add("endpoint {at + 1} at {point}\n") }
  }

  text
}

// The errors in these texts, beside one that has a path through the points 0 to 5.
fn errors_on_path(texts: [Str]) -> List<Text> {
  errors_in(texts + ["domain z level 0\npath s 0 1 2 3 4 5"])
}

test "operators may be side by side at one level, and meet at a point" {
  customer = """
    domain customer level 6
    association gold service s
      endpoint 1 at ce2
      endpoint 2 at ce1
    """
  east = """
    domain east level 2
    association gold service s inside provider
      endpoint 1 at a1
      endpoint 2 at a2
    """
  links = """
    domain links level 0
    association uni1 service s
      endpoint 1 at ce1
      endpoint 2 at a1
    association enni service s
      endpoint 1 at a2
      endpoint 2 at b1
    association uni2 service s
      endpoint 1 at b2
      endpoint 2 at ce2
    """
  provider = """
    domain provider level 4
    path s ce1 a1 a2 b1 b2 ce2
    association gold service s inside customer
      endpoint 1 at a1
      endpoint 2 at b2
    path spare x y
    """
  west = """
    domain west level 2
    association gold service s
      endpoint 1 at b1
      endpoint 2 at b2
    """
  expect report_on([
    ("customer.domain", customer),
    ("east.domain", east),
    ("links.domain", links),
    ("provider.domain", provider),
    ("west.domain", west),
  ]) == ["clean: 5 domains, 7 associations, 1 service, 14 endpoints"]
}

test "swapped levels are found without `inside`, and reported once with it" {
  east = """
    domain east level 4
    association gold service s
      endpoint 1 at a1
      endpoint 2 at a2
    """
  provider = """
    domain provider level 2
    path s ce1 a1 a2 b1 b2 ce2
    association gold service s
      endpoint 1 at a1
      endpoint 2 at b2
    """
  reseller = """
    domain reseller level 3
    association gold service s
      endpoint 1 at b2
      endpoint 2 at a1
    """
  west = """
    domain west level 4
    association gold service s inside provider
      endpoint 1 at b1
      endpoint 2 at b2
    """
  expect report_on([
    ("east.domain", east),
    ("provider.domain", provider),
    ("reseller.domain", reseller),
    ("west.domain", west),
  ])
    == [
      "east.domain:2: level 4 must be below level 2 of the outer association, at provider.domain:3",
      "west.domain:2: level 4 must be below level 2 of the outer association, at provider.domain:3",
      "not clean: 2 errors",
    ]
}

test "a crossing and a tie are blamed on the later association" {
  a = """
    domain a level 2
    path s ce1 a1 a2 b1 b2 ce2
    association m service s
      endpoint 1 at ce1
      endpoint 2 at a2
    association n service s
      endpoint 1 at a2
      endpoint 2 at b2
    """
  b = """
    domain b level 3
    association m service s
      endpoint 1 at a1
      endpoint 2 at b1
    """
  c = """
    domain c level 2
    association m service s
      endpoint 1 at b1
      endpoint 2 at b2
    association n service s
      endpoint 1 at b2
      endpoint 2 at ce2
    """
  expect report_on([("a.domain", a), ("b.domain", b), ("c.domain", c)]) == [
    "b.domain:2: crosses the association at a.domain:3",
    "c.domain:2: service s is already monitored at level 2, by a.domain:6",
    "not clean: 2 errors",
  ]
}

test "only placed associations are compared, whatever their IDs" {
  a = """
    domain a level 4
    association m service s
      endpoint 1 at a1
    path s ce1 a1 a2 b1 b2 ce2
      endpoint 0 at b2
    """
  b = """
    domain b level 4
    path s x y
    association m service s
      endpoint 1
      endpoint 2 at x
      endpoint 3 at a2
    association n service s
      endpoint 1 at a2
      endpoint 2 at a2
    association o service s
    """
  c = """
    domain c level 5
    association m service s
      endpoint 1 at a1
      endpoint 2 at a2
    """
  expect report_on([("a.domain", a), ("b.domain", b), ("c.domain", c)]) == [
    "a.domain:5: endpoint ID 0 is outside 1 to 8191",
    "b.domain:2: service s already has a path, at a.domain:4",
    "b.domain:4: endpoint isn't at a point on the path at a.domain:4",
    "b.domain:5: endpoint isn't at a point on the path at a.domain:4",
    "b.domain:7: association needs endpoints at two different points",
    "b.domain:10: association needs endpoints at two different points",
    "c.domain:2: level 5 must be below level 4 of the outer association, at a.domain:2",
    "not clean: 7 errors",
  ]
}

test "a path in a file that doesn't parse excuses no tie" {
  east = """
    domain east level 2
    association gold service s
      endpoint 1 at a1
      endpoint 2 at a2
    """
  provider = """
    domain provider level 4
    path s ce1 a1 a2 b1 b2 ce2
    association gold service s
      endpont 1 at a1
    """
  west = """
    domain west level 2
    association gold service s
      endpoint 1
      endpoint 2
    """
  expect report_on([("east.domain", east), ("provider.domain", provider), ("west.domain", west)])
    == [
      "east.domain:2: no file that parses has a path for service s",
      "provider.domain:4: expected `domain`, `path`, `association` or `endpoint`",
      "west.domain:2: service s is already monitored at level 2, by east.domain:2",
      "not clean: 3 errors",
    ]
}

test "each service has its own order of points, and the farthest endpoints count" {
  a = """
    domain a level 3
    path s a1 a2 b1 b2
    path t a1 b1 a2 b2
    association m service s
      endpoint 1 at a2
      endpoint 2 at b2
      endpoint 3 at a1
    association n service t
      endpoint 1 at a1
      endpoint 2 at a2
    association o service u
      endpoint 1
    """
  b = """
    domain b level 1
    association m service s
      endpoint 1 at a1
      endpoint 2 at a2
    association m2 service s
      endpoint 1 at b1
      endpoint 2 at b2
    association n service t
      endpoint 1 at b1
      endpoint 2 at b2
    association o service u
    """
  expect report_on([("a.domain", a), ("b.domain", b)])
    == ["b.domain:8: crosses the association at a.domain:8", "not clean: 1 error"]
}

test "`inside` has to be true of the hops, once the whole outer domain is placed" {
  op = """
    domain op level 3
    path s ce1 a1 a2 b1 b2 ce2
    association left service s
      endpoint 1 at a1
      endpoint 2 at a2
    association right service s
      endpoint 1 at b1
      endpoint 2 at b2
    """
  p = """
    domain p level 1
    association m service s inside op
      endpoint 1 at b1
      endpoint 2 at b2
    association n service s inside op
      endpoint 1 at a2
      endpoint 2 at b1
    association o service s inside top
      endpoint 1 at ce1
      endpoint 2 at a1
    association p service s inside nobody
      endpoint 1 at b2
      endpoint 2 at ce2
    """
  top = """
    domain top level 6
    association m service s
      endpoint 1 at b2
      endpoint 2 at CE2
    """
  expect report_on([("op.domain", op), ("p.domain", p), ("top.domain", top)]) == [
    "p.domain:5: isn't within any association of domain op",
    "p.domain:11: no file that parses has a domain nobody that monitors service s",
    "top.domain:4: endpoint isn't at a point on the path at op.domain:2",
    "not clean: 3 errors",
  ]
}

test "two associations with the same hops need only differ in level" {
  (one, other) = (each(0..8), each(0..8))
  errors = errors_on_path([
    domain_with("a level {one}", ["1 3"]),
    domain_with("b level {other}", ["3 2 1"]),
  ])
  expect errors
    == if one == other {
      ["b:2: service s is already monitored at level {one}, by a:2"]
    } else {
      []
    }
}

test "two outer associations that meet don't cover one that runs through both" {
  outer = domain_with("a level 5", ["0 2", "2 4"])
  expect errors_on_path([outer, domain_with("b level 1", ["1 3"], "inside a")])
    == ["b:2: crosses the association at a:2", "b:2: isn't within any association of domain a"]
}

test "an association gets each error once, with the first other that causes it" {
  a = domain_with("a level 3", ["0 2", "2 4"])
  b = domain_with("b level 3", ["1 3"], "inside nobody")
  c = domain_with("c level 1", ["0 3", "0 5"])
  expect errors_on_path([a, b, c]).filter(error => error.starts_with("b")) == [
    "b:2: crosses the association at a:2",
    "b:2: service s is already monitored at level 3, by a:2",
    "b:2: level 3 must be below level 1 of the outer association, at c:2",
    "b:2: no file that parses has a domain nobody that monitors service s",
  ]
}

test "`inside` is checked for its level even where the association isn't placed" {
  expect errors_on_path([
    domain_with("a level 1", ["0 1"]),
    domain_with("b level 2", ["3"], "inside a"),
  ])
    == [
      "b:2: association needs endpoints at two different points",
      "b:2: level 2 must be below level 1 of the outer association, at a:2",
    ]
}

test "an association that's inside its own domain gets only the error on its level" {
  expect errors_on_path([domain_with("a level 1", ["0 1"], "inside a")])
    == ["a:2: level 1 must be below level 1 of the outer association, at a:2"]
}

test "an outer association that isn't placed may be the one that was meant" {
  inner = domain_with("b level 1", ["3 4"], "inside a")
  expect errors_on_path([domain_with("a level 5", ["0 1", "3"]), inner])
    == ["a:5: association needs endpoints at two different points"]
}
