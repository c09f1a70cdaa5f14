test "a path has only plain parts, and one `/` at the end at most" {
  expect is_pick(each("a", "a/", "east/a.domain", "a.domain/", ".a", "...", "a/..b", "my site/é"))
  expect not is_pick(each("", "/", "/a", "a//", "a//b", ".", "./", "./a", "a/.", "..", "a/../b"))
}

test "a path picks the file of that name, or everything below that subfolder" {
  east = Selection([each("east", "east/")])
  expect east.picks(each("east", "east/a.domain", "east/deep/er/b.domain"))
  expect not east.picks(each("east.domain", "eastern/a.domain", "East/a.domain", "west/east/a"))
}

test "with no paths, every file is picked" (file: Text) { expect Selection([]).picks(file) }

// One is the start of another, or differs from it only in case.
table Part | spelling: Str {
  short    | "e"
  long     | "e.domain"
  capital  | "E"
}

type Name = List<Part> where 1 <= it.size <= 3

fn spell(name: Name) -> Text { name.map(part => part.spelling).join("/") }

test "a file is picked when its first parts are those of some path" (
  paths: List<(Name, Bool)>,
  file: Name,
) {
  only: List<Pick> =
    paths.map(((name, has_slash)) => "{spell(name)}{if has_slash { "/" } else { "" }}")
  expect Selection(only).picks(spell(file))
    == (paths.is_empty() or paths.any(((name, _)) => file.starts_with(name)))
}
