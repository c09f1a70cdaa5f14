import random

// Generated lists are mostly too short to be split, so these are drawn from a seed.
test "a search finds what comparing every entry finds" {
  var rng = random.new(each(1..=3))
  longest = each(1, 5, 200)
  extents = List.filled_by(200, _ => {
    start = rng.below(200)
    Extent { level: rng.below(8), span: Span { start, end: start + 1 + rng.below(longest) } }
  })

  tree = Tree.of(List.filled_by(extents.size, at => Entry { at, extent: extents[at] }))
  for relation in Relation.all {
    for at, one in extents {
      for limit in [at, extents.size] {
        plain = extents[..limit].find_where(other => relation.holds(other, one))
        expect tree.first(relation, one, limit) == (plain else limit)
      }
    }
  }
}
