import ./folder { File }
import ./report

// The lines of the report on these files, each of which is a name and its text.
fn report_on(files: [(Str, Str)]) -> List<Text> {
  found = report.validate(files.map(((name, text)) => File { name, contents: :bytes(text.bytes) }))
  text = found.text()
  text.lines().map(line => copy line)
}

test "operators may be side by side at one level, and meet at a point" {
  customer = """
    domain customer level 6
    association gold service s
      endpoint 1 at ce2
      endpoint 2 at ce1
    """
  east = """
    domain east level 2
    association gold service s inside provider
      endpoint 1 at a1
      endpoint 2 at a2
    """
  links = """
    domain links level 0
    association uni1 service s
      endpoint 1 at ce1
      endpoint 2 at a1
    association enni service s
      endpoint 1 at a2
      endpoint 2 at b1
    association uni2 service s
      endpoint 1 at b2
      endpoint 2 at ce2
    """
  provider = """
    domain provider level 4
    path s ce1 a1 a2 b1 b2 ce2
    association gold service s inside customer
      endpoint 1 at a1
      endpoint 2 at b2
    path spare x y
    """
  west = """
    domain west level 2
    association gold service s
      endpoint 1 at b1
      endpoint 2 at b2
    """
  expect report_on([
    ("customer.domain", customer),
    ("east.domain", east),
    ("links.domain", links),
    ("provider.domain", provider),
    ("west.domain", west),
  ]) == ["clean: 5 domains, 7 associations, 1 service, 14 endpoints"]
}

test "swapped levels are found without `inside`, and reported once with it" {
  east = """
    domain east level 4
    association gold service s
      endpoint 1 at a1
      endpoint 2 at a2
    """
  provider = """
    domain provider level 2
    path s ce1 a1 a2 b1 b2 ce2
    association gold service s
      endpoint 1 at a1
      endpoint 2 at b2
    """
  reseller = """
    domain reseller level 3
    association gold service s
      endpoint 1 at b2
      endpoint 2 at a1
    """
  west = """
    domain west level 4
    association gold service s inside provider
      endpoint 1 at b1
      endpoint 2 at b2
    """
  expect report_on([
    ("east.domain", east),
    ("provider.domain", provider),
    ("reseller.domain", reseller),
    ("west.domain", west),
  ])
    == [
      "east.domain:2: level 4 must be below level 2 of the outer association, at provider.domain:3",
      "west.domain:2: level 4 must be below level 2 of the outer association, at provider.domain:3",
      "not clean: 2 errors",
    ]
}

test "a crossing and a tie are blamed on the later association" {
  a = """
    domain a level 2
    path s ce1 a1 a2 b1 b2 ce2
    association m service s
      endpoint 1 at ce1
      endpoint 2 at a2
    association n service s
      endpoint 1 at a2
      endpoint 2 at b2
    """
  b = """
    domain b level 3
    association m service s
      endpoint 1 at a1
      endpoint 2 at b1
    """
  c = """
    domain c level 2
    association m service s
      endpoint 1 at b1
      endpoint 2 at b2
    association n service s
      endpoint 1 at b2
      endpoint 2 at ce2
    """
  expect report_on([("a.domain", a), ("b.domain", b), ("c.domain", c)]) == [
    "b.domain:2: crosses the association at a.domain:3",
    "c.domain:2: service s is already monitored at level 2, by a.domain:6",
    "not clean: 2 errors",
  ]
}

test "only placed associations are compared, whatever their IDs" {
  a = """
    domain a level 4
    association m service s
      endpoint 1 at a1
    path s ce1 a1 a2 b1 b2 ce2
      endpoint 0 at b2
    """
  b = """
    domain b level 4
    path s x y
    association m service s
      endpoint 1
      endpoint 2 at x
      endpoint 3 at a2
    association n service s
      endpoint 1 at a2
      endpoint 2 at a2
    association o service s
    """
  c = """
    domain c level 5
    association m service s
      endpoint 1 at a1
      endpoint 2 at a2
    """
  expect report_on([("a.domain", a), ("b.domain", b), ("c.domain", c)]) == [
    "a.domain:5: endpoint ID 0 is outside 1 to 8191",
    "b.domain:2: service s already has a path, at a.domain:4",
    "b.domain:4: endpoint isn't at a point on the path at a.domain:4",
    "b.domain:5: endpoint isn't at a point on the path at a.domain:4",
    "b.domain:7: association needs endpoints at two different points",
    "b.domain:10: association needs endpoints at two different points",
    "c.domain:2: level 5 must be below level 4 of the outer association, at a.domain:2",
    "not clean: 7 errors",
  ]
}

test "a path in a file that doesn't parse excuses no tie" {
  east = """
    domain east level 2
    association gold service s
      endpoint 1 at a1
      endpoint 2 at a2
    """
  provider = """
    domain provider level 4
    path s ce1 a1 a2 b1 b2 ce2
    association gold service s
      endpont 1 at a1
    """
  west = """
    domain west level 2
    association gold service s
      endpoint 1
      endpoint 2
    """
  expect report_on([("east.domain", east), ("provider.domain", provider), ("west.domain", west)])
    == [
      "east.domain:2: no file that parses has a path for service s",
      "provider.domain:4: expected `domain`, `path`, `association` or `endpoint`",
      "west.domain:2: service s is already monitored at level 2, by east.domain:2",
      "not clean: 3 errors",
    ]
}

test "each service has its own order of points, and the farthest endpoints count" {
  a = """
    domain a level 3
    path s a1 a2 b1 b2
    path t a1 b1 a2 b2
    association m service s
      endpoint 1 at a2
      endpoint 2 at b2
      endpoint 3 at a1
    association n service t
      endpoint 1 at a1
      endpoint 2 at a2
    association o service u
      endpoint 1
    """
  b = """
    domain b level 1
    association m service s
      endpoint 1 at a1
      endpoint 2 at a2
    association m2 service s
      endpoint 1 at b1
      endpoint 2 at b2
    association n service t
      endpoint 1 at b1
      endpoint 2 at b2
    association o service u
    """
  expect report_on([("a.domain", a), ("b.domain", b)])
    == ["b.domain:8: crosses the association at a.domain:8", "not clean: 1 error"]
}
