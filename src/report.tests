import tasks
import ./model

// The lines of the report on these files, each of which is a name and its text.
pub fn report_on(files: [(Str, Str)]) -> List<Text> {
  text = validate(files.map(((name, text)) => File { name, contents: :bytes(text.bytes) })).text()
  text.lines().map(line => copy line)
}

// The errors in files called a, b, c and d, which have these texts.
pub fn errors_in(texts: [Str]) -> List<Text> {
  var lines = report_on(List.filled_by(texts.size, at => (["a", "b", "c", "d"][at], texts[at])))
  _ = lines.pop()
  lines
}

test "an empty folder is clean" {
  expect report_on([]) == ["clean: 0 domains, 0 associations, 0 services, 0 endpoints"]
}

test "two domains can't share a name" {
  expect report_on([("a", "\ndomain east level 1"), ("b", "domain east level 2")])
    == ["b:1: domain east is already defined, at a:2", "not clean: 1 error"]
}

test "two associations can share a name only in different domains" {
  east = "domain east level 1\nassociation gold service s"
  expect report_on([("a", "{east}\nassociation gold service t")])
    == ["a:3: association gold is already defined in this domain, on line 2", "not clean: 1 error"]
  expect report_on([("a", east), ("b", "domain west level 1\nassociation gold service t")])
    == ["clean: 2 domains, 2 associations, 2 services, 0 endpoints"]
}

test "two associations on one service can't share a level, in two domains or in one" {
  east = "domain east level 2\nassociation gold service s"
  expect report_on([("a", east), ("b", "domain west level 2\nassociation gold service s")])
    == ["b:2: service s is already monitored at level 2, by a:2", "not clean: 1 error"]
  expect report_on([("a", "{east}\nassociation silver service s")])
    == ["a:3: service s is already monitored at level 2, by a:2", "not clean: 1 error"]
}

test "an inner association needs a lower level than its outer one" {
  inner_level = each(0..8)
  outer_level = each(0..8)
  lines = report_on([
    ("a", "domain east level {inner_level}\nassociation gold service s inside provider"),
    ("b", "domain provider level {outer_level}\nassociation gold service s"),
  ])

  expect lines[0]
    == if inner_level < outer_level {
      "clean: 2 domains, 2 associations, 1 service, 0 endpoints"
    } else {
      "a:2: level {inner_level} must be below level {outer_level} of the outer association, at b:2"
    }
}

test "an association can't be inside itself, or inside one that's inside it" {
  expect report_on([("a", "domain east level 1\nassociation gold service s inside east")])
    == ["a:2: level 1 must be below level 1 of the outer association, at a:2", "not clean: 1 error"]
  expect report_on([
    ("a", "domain east level 1\nassociation gold service s inside west"),
    ("b", "domain west level 2\nassociation gold service s inside east"),
  ])
    == ["b:2: level 2 must be below level 1 of the outer association, at a:2", "not clean: 1 error"]
}

test "the outer domain has to monitor the same service, in a file that parses" {
  inner = ("a", "domain east level 1\nassociation gold service s inside provider")
  missing = "a:2: no file that parses has a domain provider that monitors service s"
  expect report_on([inner]) == [missing, "not clean: 1 error"]
  expect report_on([inner, ("b", "domain provider level 4\nassociation gold service t")])
    == [missing, "not clean: 1 error"]
  expect report_on([inner, ("b", "domain provider level 4\nassociation gold service s\nendpoint")])
    == [missing, "b:3: expected `endpoint ID [at POINT]`", "not clean: 2 errors"]
}

const provider = "domain provider level 4\nassociation gold service s\n  endpoint 1\n  endpoint 2\n"

const hash_in_word = "`#` can't be inside a word; put a space before a comment"

test "a `#` in a service's name doesn't hide a tie" {
  east = "domain east level 4\nassociation gold service s#old\n  endpoint 1\n"
  expect report_on([("east.domain", east), ("provider.domain", provider)])
    == ["east.domain:2: {hash_in_word}", "not clean: 1 error"]
}

test "a comment may hold more `#`s" {
  east = """
    #a#b
    domain east level 2 # ticket#12
    association gold service s inside provider #old#er
      endpoint 1\t#spare
      endpoint 2 ##
    """
  expect report_on([("east.domain", east), ("provider.domain", provider)])
    == ["clean: 2 domains, 2 associations, 1 service, 4 endpoints"]
}

test "only a CR or a character that isn't ASCII outranks a `#` inside a word" {
  east = """
    domain east#2 level 9
    association gold service s#
      endpoint 1#spare
      endpoint 2#é
      endpoint 3#a\rb
      endpont#4
      endpoint 5#x # é
    """
  expect report_on([("east.domain", east)]) == [
    "east.domain:1: {hash_in_word}",
    "east.domain:2: {hash_in_word}",
    "east.domain:3: {hash_in_word}",
    "east.domain:4: only a comment may have characters other than printable ASCII",
    "east.domain:5: a line must end with LF or CR LF, and not with CR alone",
    "east.domain:6: {hash_in_word}",
    "east.domain:7: {hash_in_word}",
    "not clean: 7 errors",
  ]
}

test "a `path` or an `at` that's written wrongly is a parse error" {
  a = """
    domain a level 1
    path s a1 # a2
    path s a1 a2 a1
    association m service s
      endpoint 1 at
      endpoint 2 on a1
      endpoint x at a1
      endpoint 3 at a1 a2
    path s s at
    """
  b = "path s a1 a2\ndomain b level 2\n"
  c = "domain c level 3\npath s a1 a2\n  endpoint 1 at a1\n"
  expect report_on([("a.domain", a), ("b.domain", b), ("c.domain", c)]) == [
    "a.domain:2: expected `path SERVICE POINT POINT...`",
    "a.domain:3: a path can't name a point twice",
    "a.domain:5: expected `endpoint ID [at POINT]`",
    "a.domain:6: expected `endpoint ID [at POINT]`",
    "a.domain:7: the endpoint ID must be a number from 1 to 8191",
    "a.domain:8: expected `endpoint ID [at POINT]`",
    "b.domain:1: the file must begin with `domain NAME level LEVEL`",
    "c.domain:3: an endpoint must come after its `association` line",
    "not clean: 8 errors",
  ]
}

fn agrees_with_model(drafts: [model.Draft]) -> Bool {
  var folder_model = Map<Text, model.Draft>()
  for at, draft in drafts { folder_model["{at.zero_pad(6)}.domain"] = draft }
  files = folder_model.map((name, draft) => File { name, contents: :bytes(draft.text().bytes) })
  model.ends_with_report_on(validate(files).text(), folder_model)
}

test "the errors are exactly the model's" (drafts: List<model.Draft>) {
  set_time_limit(120s)
  expect agrees_with_model(drafts)
}

test "the errors are the model's in a folder with no `path` and no `at`" (
  drafts: List<model.Draft>,
) {
  set_time_limit(120s)
  expect agrees_with_model(drafts.map(draft => {
    associations = draft.associations.map(each => model.Association { ..each, points: [] })
    model.Draft { ..draft, associations, paths: [] }
  }))
}

// A domain with one association, which runs between two points.
data Stretch {
  name: model.DomainName,
  level: model.Level,
  inside: model.DomainName?,
  ends: (model.Point, model.Point),
}

fn on_one_path(stretches: [Stretch]) -> List<model.Draft> {
  List.filled_by(stretches.size, at => {
    Stretch { name, level, inside, ends } = stretches[at]
    association = model.Association {
      name: :one,
      service: :one,
      inside,
      ids: [:lowest, :middle],
      points: [ends.0, ends.1],
    }

    model.Draft {
      name,
      level,
      associations: [association],
      paths: if at == 0 { [(:one, :long)] } else { [] },
    }
  })
}

// Few associations of a generated draft are placed, so here most of them are.
test "the errors are the model's where many associations are on one path" (
  stretches: List<Stretch>,
) {
  set_time_limit(120s)
  expect agrees_with_model(on_one_path(stretches))
}

test "the errors are the model's for any three associations on three hops" {
  set_time_limit(120s)
  spans: List<(model.Point, model.Point)> = [
    (:p, :q),
    (:q, :r),
    (:r, :s),
    (:p, :r),
    (:q, :s),
    (:p, :s),
  ]
  east = Stretch { name: :east, level: each(1..=3), inside: none, ends: spans[each(0..6)] }
  inside = each<model.DomainName?>(none, :provider)
  for level in 1..=3 {
    for west_ends in spans {
      for ends in spans {
        west = Stretch { name: :west, level: 2, inside, ends: west_ends }
        provider_stretch = Stretch { name: :provider, level, inside: none, ends }
        expect agrees_with_model(on_one_path([east, west, provider_stretch]))
      }
    }
  }
}

// The closing line of the report on these files, which has to be made within 64 MB.
fn closing_line_in_little_memory(files: [(Str, Str)]) -> Text {
  tasks.isolated(
    limits: tasks.Limits { memory: 64 << 20 },
    () => copy report_on(files).last() else "",
  )
}

test "a domain with a long name and many associations fits in memory" {
  var text = "domain {"n".repeat(100_000)} level 1\n"
  for number in 0..2000 { text.add("association a{number} service s{number}\n") }
  expect closing_line_in_little_memory([("a", text)])
    == "clean: 1 domain, 2,000 associations, 2,000 services, 0 endpoints"
}

// The long name is written once or twice, and there are many of each part that could copy it.
test "memory follows the size of the files, whichever name is long" {
  long = each("inner", "outer", "gold", "vlan")
  var inner = "domain inner level 1\nassociation gold service vlan inside outer\n"
  var outer = "domain outer level 2\nassociation gold service vlan\n"
  for number in 1..=2000 { inner.add("endpoint {number}\n") }
  for number in 1..=2000 {
    inner.add("association a{number} service s{number}\n")
    outer.add("association a{number} service s{number}\n")
  }

  name = long.repeat(20_000)
  files = [inner.replace(long, name), outer.replace(long, name)]
  expect closing_line_in_little_memory([("a", files[0]), ("b", files[1])])
    == "clean: 2 domains, 4,002 associations, 2,001 services, 2,000 endpoints"
}
