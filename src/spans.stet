// The part of a service's path that an association monitors.
import ./domains { Level }

// The positions on the path of its two farthest endpoints. It has the hops between them.
pub data Span { start: Size, end: Size } where start < end

// Two that only meet at a point share none.
pub fn Span.shares_hop(self, other: Span) -> Bool { @start < other.end and other.start < @end }

pub fn Span.covers(self, other: Span) -> Bool { @start <= other.start and other.end <= @end }

// All that the rules on nesting compare of a placed association.
pub data Extent { level: Level, span: Span }

// What another association on the same service may do to one.
pub type Relation = covers | crosses | ties | encloses_from_below

pub fn Relation.holds(self, other: Extent, one: Extent) -> Bool {
  match self {
    :covers => other.span.covers(one.span)
    :crosses => other.span.shares_hop(one.span)
      and not other.span.covers(one.span)
      and not one.span.covers(other.span)
    :ties => other.span.shares_hop(one.span) and other.level == one.level
    :encloses_from_below =>
      other.span.covers(one.span) and other.span != one.span and other.level < one.level
  }
}
