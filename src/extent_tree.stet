// A k-d tree of the placed associations on one service. A search passes over each part that can't
// have a match, so that a service with very many associations doesn't cost the square of them.
import ./spans { Extent, Relation, Span }

// `at` is the association's position in order of file and line.
pub data Entry { at: Size, extent: Extent }

// Up to this many entries are just compared one by one.
const max_leaf_size = 16

pub type Tree { bounds: Bounds, contents: Contents }
  claim every entry in @contents.entries() { @bounds.hold(entry) }

type Contents = leaf(List<Entry>) | halves(Tree, Tree)

spec fn Contents.entries(self) -> [Entry] {
  match self {
    :leaf(entries) => entries
    :halves(low, high) => low.contents.entries() + high.contents.entries()
  }
}

pub spec fn Tree.entries(self) -> [Entry] { @contents.entries() }

// Entries are split by level, and within a level by their starts and their ends in turn.
pub fn Tree.of(take entries: List<Entry>, by_start: Bool = true) -> Tree {
  claim every entry: Entry { result.entries().has(entry) == (old entries).has(entry) }

  bounds = Bounds.of(entries)
  if entries.size <= max_leaf_size { return Tree { bounds, contents: :leaf(entries) } }

  entries.sort_by(entry => {
    Extent { level, span } = entry.extent
    (level, if by_start { span.start } else { span.end })
  })

  high = entries.split_off(entries.size / 2)
  Tree { bounds, contents: :halves(Tree.of(entries, not by_start), Tree.of(high, not by_start)) }
}

// Returns the first position that has this relation to `one`, or `limit` if there's none before it.
pub fn Tree.first(self, relation: Relation, one: Extent, limit: Size) -> Size {
  claim result <= limit
  claim every entry in @entries() {
    if relation.holds(entry.extent, one) { result <= entry.at }
  }

  claim result == limit
    or any entry in @entries() { entry.at == result and relation.holds(entry.extent, one) }

  if @bounds.at.low >= limit or not @bounds.may_have(relation, one) { return limit }
  match @contents {
    :leaf(entries) => {
      var first = limit
      for entry in entries {
        if entry.at < first and relation.holds(entry.extent, one) { first = entry.at }
      }

      first
    }

    // A match in the half that begins earlier often rules out the whole of the other.
    :halves(low, high) => if low.bounds.at.low <= high.bounds.at.low {
      high.first(relation, one, low.first(relation, one, limit))
    } else {
      low.first(relation, one, high.first(relation, one, limit))
    }
  }
}

// From `low` to `high`, with both ends. It starts out empty.
data Range { low: Int = Int.max_value(), high: Int = -1 }

spec fn Range.has(self, value: Int) -> Bool { @low <= value <= @high }

fn Range.add(edit self, value: Int) {
  @low = min(@low, value)
  @high = max(@high, value)
}

data Bounds {
  at: Range = Range {},
  level: Range = Range {},
  start: Range = Range {},
  end: Range = Range {},
}

spec fn Bounds.hold(self, entry: Entry) -> Bool {
  Extent { level, span } = entry.extent
  @at.has(entry.at) and @level.has(level) and @start.has(span.start) and @end.has(span.end)
}

fn Bounds.of(entries: [Entry]) -> Bounds {
  claim every entry in entries { result.hold(entry) }

  var bounds = Bounds {}
  for entry in entries {
    bounds.at.add(entry.at)
    bounds.level.add(entry.extent.level)
    bounds.start.add(entry.extent.span.start)
    bounds.end.add(entry.extent.span.end)
  }

  bounds
}

// Whether anything within these bounds could have this relation to `one`.
fn Bounds.may_have(self, relation: Relation, one: Extent) -> Bool {
  claim every entry: Entry {
    if @hold(entry) and relation.holds(entry.extent, one) { result }
  }

  Span { start, end } = one.span
  may_cover = @start.low <= start and end <= @end.high
  match relation {
    :covers => may_cover
    :crosses => (@start.low < start and start < @end.high and @end.low < end)
      or (start < @start.high and @start.low < end and end < @end.high)
    :ties => @start.low < end and start < @end.high and @level.low <= one.level <= @level.high
    :encloses_from_below =>
      may_cover and (@start.low < start or end < @end.high) and @level.low < one.level
  }
}
