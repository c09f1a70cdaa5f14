// Whole reports, on folders in which several rules meet.
import server/scenarios
import ../main { run_on }

test "a folder with no domain file is clean" with scenarios {
  checked = run_on("--once net", [("README", "Nothing here yet.\n")])
  expect checked.exit_code == 0
  expect checked.stdout == "clean: 0 domains, 0 associations, 0 services, 0 endpoints\n"
}

test "a clean folder may use the edges of the format, and of levels and IDs" with scenarios {
  a = "\u{feff}domain a level 7\r\n\r\nassociation m\tservice s\r\n\tendpoint 1\r\n\tendpoint 8191\r\nassociation n service t\r\n"
  b = "domain b level 0\nassociation m service s inside a\n  endpoint 0001"
  checked = run_on("--once net", [
    ("a.domain", a),
    ("b.domain", b),
    ("c.domain", "# spare\ndomain A level 3\n"),
  ])
  expect checked.exit_code == 0
  expect checked.stdout == "clean: 3 domains, 3 associations, 2 services, 3 endpoints\n"
}

test "each repeat of an ID or a name points to the first use" with scenarios {
  a = """
    domain east level 1
    association m service s
      endpoint 1
      endpoint 01
      endpoint -1
      endpoint 1
    association m service t

    """
  checked = run_on("--once net", [
    ("a.domain", a),
    ("b.domain", "\ndomain east level 2\nassociation m service s\n"),
  ])
  expect checked.exit_code == 1
  expect checked.stdout == """
    a.domain:4: endpoint ID 1 is already used in this association, on line 3
    a.domain:5: endpoint ID -1 is outside 1 to 8191
    a.domain:6: endpoint ID 1 is already used in this association, on line 3
    a.domain:7: association m is already defined in this domain, on line 2
    b.domain:2: domain east is already defined, at a.domain:1
    not clean: 5 errors

    """
}

test "an `inside` that leads back, or to the same level, is an error" with scenarios {
  a = """
    domain a level 1
    association m service s inside b
    association n service t inside a
    association o service u

    """
  checked = run_on("--once net", [
    ("a.domain", a),
    ("b.domain", "domain b level 2\nassociation m service s inside a\n"),
    ("c.domain", "domain c level 1\nassociation m service u inside a\n"),
  ])
  expect checked.exit_code == 1
  expect checked.stdout == """
    a.domain:3: level 1 must be below level 1 of the outer association, at a.domain:3
    b.domain:2: level 2 must be below level 1 of the outer association, at a.domain:2
    c.domain:2: service u is already monitored at level 1, by a.domain:4
    c.domain:2: level 1 must be below level 1 of the outer association, at a.domain:4
    not clean: 4 errors

    """
}

test "lines that are out of place are reported only in a file whose lines can all be read"
    with scenarios {
  c = """
    domain c level 8
    endpoint 1
    domain d level 2
    association m service s inside
    endpoint 9223372036854775808
    domain e

    """
  checked = run_on("--once net", [
    ("a.domain", ""),
    ("b.domain", "domain b level 1\nendpoint 1\ndomain c level 2\n"),
    ("c.domain", c),
  ])
  expect checked.exit_code == 1
  expect checked.stdout == """
    a.domain:1: the file must begin with `domain NAME level LEVEL`
    b.domain:2: an endpoint must come after its `association` line
    b.domain:3: a file can have only one domain
    c.domain:1: the level must be a number from 0 to 7
    c.domain:4: expected `association NAME service SERVICE [inside DOMAIN]`
    c.domain:5: the endpoint ID must be a number from 1 to 8191
    c.domain:6: expected `domain NAME level LEVEL`
    not clean: 7 errors

    """
}

test "an association that breaks five rules gets its errors in a fixed order" with scenarios {
  a = """
    domain a level 3
    path s p0 p1 p2 p3 p4
    association m service s
      endpoint 1 at p0
      endpoint 2 at p2

    """
  b = """
    domain b level 3
    association m service t
    association m service s inside nobody
      endpoint 1 at p1
      endpoint 2 at p3

    """
  c = """
    domain c level 1
    association m service s
      endpoint 1 at p0
      endpoint 2 at p4

    """
  checked = run_on("--once net", [("a.domain", a), ("b.domain", b), ("c.domain", c)])
  expect checked.exit_code == 1
  expect checked.stdout == """
    a.domain:3: level 3 must be below level 1 of the outer association, at c.domain:2
    b.domain:3: crosses the association at a.domain:3
    b.domain:3: service s is already monitored at level 3, by a.domain:3
    b.domain:3: level 3 must be below level 1 of the outer association, at c.domain:2
    b.domain:3: no file that parses has a domain nobody that monitors service s
    b.domain:3: association m is already defined in this domain, on line 2
    not clean: 6 errors

    """
}
