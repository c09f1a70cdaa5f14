// The part of a service's path that an association monitors.

// The positions on the path of its two farthest endpoints. It has the hops between them.
pub data Span { start: Size, end: Size }
