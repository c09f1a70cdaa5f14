import ./report { errors_in }

// The errors of an association on line 3 that has these endpoints.
fn errors_for(endpoints: [Str]) -> List<Text> {
  lines = endpoints.map(words => "endpoint {words}").join("\n")
  errors_in(["domain a level 1\npath s x y z\nassociation m service s\n{lines}"])
}

const too_few = "a:3: association needs endpoints at two different points"

test errors_for {
  ["1 at x", "2 at y"]           => []
  ["1 at z", "2 at z", "3 at x"] => []
  ["0 at x", "2 at y"]           => ["a:4: endpoint ID 0 is outside 1 to 8191"]
  []                             => [too_few]
  ["1 at x"]                     => [too_few]
  ["1 at y", "2 at y"]           => [too_few]
  ["1", "2 at y"]                => ["a:4: endpoint isn't at a point on the path at a:2"]
  ["1 at x", "2 at y", "3 at Z"] => ["a:6: endpoint isn't at a point on the path at a:2"]
}

test "a path that nothing monitors is no error" {
  expect errors_in(["domain a level 1\npath s x y\npath t y x"]).is_empty()
}

test "a service's first path counts, for the files before it too" {
  early = "domain a level 1\nassociation m service s\nendpoint 1 at x\nendpoint 2 at z"
  expect errors_in([
    early,
    "domain b level 2\npath s x y\npath s x z",
    "domain c level 3\npath s x y",
  ])
    == [
      "a:4: endpoint isn't at a point on the path at b:2",
      "b:3: service s already has a path, at b:2",
      "c:2: service s already has a path, at b:2",
    ]
}

test "`at` needs a path for its own service, in a file that parses" {
  user = "domain a level 1\nassociation m service s\nendpoint 1 at x\nendpoint 2 at y\nendpoint 3"
  missing = "a:2: no file that parses has a path for service s"
  expect errors_in([user]) == [missing]
  expect errors_in([user, "domain b level 2\npath t x y"]) == [missing]
  expect errors_in([user, "domain b level 2\npath s x y\npath"])
    == [missing, "b:3: expected `path SERVICE POINT POINT...`"]
}
