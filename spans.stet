// Ranges of offsets, and how two of them can lie.

// Offsets lie between characters, so a span holds the characters from `start` up to but not
// including `end`. An empty span is a cursor, or a node with no text.
pub data Span { start: Int, end: Int } where start <= end

pub Span is Shown {
  fn text(self) -> Text { "{@start}..{@end}" }
}

// Takes the two ends in either order, since a selection can be dragged backwards.
pub fn Span.between(a: Int, b: Int) -> Span { Span { start: min(a, b), end: max(a, b) } }

// Returns the empty span of a cursor.
pub fn Span.at(offset: Int) -> Span { Span { start: offset, end: offset } }

pub fn Span.is_empty(self) -> Bool { @start == @end }

// A span contains itself, and the cursors at both of its ends.
pub fn Span.contains(self, other: Span) -> Bool { @start <= other.start and other.end <= @end }

pub fn Span.strictly_contains(self, other: Span) -> Bool { @contains(other) and self != other }

// Spans that only touch don't overlap. An empty span overlaps one that it's strictly inside.
pub fn Span.overlaps(self, other: Span) -> Bool { @start < other.end and other.start < @end }

// Spans touch if they overlap, or meet at an end.
pub fn Span.touches(self, other: Span) -> Bool { @start <= other.end and other.start <= @end }

// Returns what two spans share, which is empty if they only meet at an end.
pub fn Span.intersection(self, other: Span) -> Span? {
  if not @touches(other) { return none }
  Span { start: max(@start, other.start), end: min(@end, other.end) }
}
