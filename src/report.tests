// The lines of the report on these files, each of which is a name and its text.
fn report_on(files: [(Str, Str)]) -> List<Text> {
  text = validate(files.map(((name, text)) => File { name, contents: :bytes(text.bytes) })).text()
  text.lines().map(line => copy line)
}

test "an empty folder is clean" {
  expect report_on([]) == ["clean: 0 domains, 0 associations, 0 services, 0 endpoints"]
}

test "two domains can't share a name" {
  expect report_on([("a", "\ndomain east level 1"), ("b", "domain east level 2")])
    == ["b:1: domain east is already defined, at a:2", "not clean: 1 error"]
}

test "two associations can share a name only in different domains" {
  east = "domain east level 1\nassociation gold service s"
  expect report_on([("a", "{east}\nassociation gold service t")])
    == ["a:3: association gold is already defined in this domain, on line 2", "not clean: 1 error"]
  expect report_on([("a", east), ("b", "domain west level 1\nassociation gold service t")])
    == ["clean: 2 domains, 2 associations, 2 services, 0 endpoints"]
}
