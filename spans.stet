// Ranges of offsets, and how two of them can lie.

// Offsets lie between characters, so a span holds the characters from `start` up to but not
// including `end`. An empty span is a cursor, or a node with no text.
pub data Span { start: Int, end: Int } where start <= end

pub Span is Shown {
  fn text(self) -> Text { "{@start}..{@end}" }
}

// Takes the two ends in either order, since a selection can be dragged backwards.
pub fn Span.between(a: Int, b: Int) -> Span {
  claim (result.start, result.end) == (a, b) or (result.start, result.end) == (b, a)

  Span { start: min(a, b), end: max(a, b) }
}

// Returns the empty span of a cursor.
pub fn Span.at(offset: Int) -> Span {
  claim every other: Int { has_cursor(result, other) == (other == offset) }

  Span { start: offset, end: offset }
}

pub fn Span.is_empty(self) -> Bool {
  claim result == not has_character(self, @start)

  @start == @end
}

// A span contains itself, and the cursors at both of its ends.
pub fn Span.contains(self, other: Span) -> Bool {
  claim result == (has_cursor(self, other.start) and has_cursor(self, other.end))

  @start <= other.start and other.end <= @end
}

pub fn Span.strictly_contains(self, other: Span) -> Bool {
  claim result == (@contains(other) and not other.contains(self))

  @contains(other) and self != other
}

// Spans that only touch don't overlap. An empty span overlaps one that it's strictly inside.
pub fn Span.overlaps(self, other: Span) -> Bool {
  claim result
    == ((@start == other.start and not @is_empty() and not other.is_empty())
      or is_cut_by(self, other.start)
      or is_cut_by(other, @start))

  @start < other.end and other.start < @end
}

// Spans touch if they overlap, or meet at an end.
pub fn Span.touches(self, other: Span) -> Bool {
  claim result == (has_cursor(self, other.start) or has_cursor(other, @start))

  @start <= other.end and other.start <= @end
}

// Returns what two spans share, which is empty if they only meet at an end.
pub fn Span.intersection(self, other: Span) -> Span? {
  claim (result is not none) == @touches(other)
  claim if result is some(common) {
    every offset: Int {
      has_cursor(common, offset) == (has_cursor(self, offset) and has_cursor(other, offset))
    }
  }

  if not @touches(other) { return none }
  Span { start: max(@start, other.start), end: min(@end, other.end) }
}

// Returns the smallest span around both. It isn't a method, since that would add it to the
// package's interface.
pub fn around(span: Span, other: Span?) -> Span {
  more = other else return span
  Span { start: min(span.start, more.start), end: max(span.end, more.end) }
}

// The package's other claims call the methods above, so a slip in one would change those claims
// along with the code. These terms say what each method means without using any of them.

spec fn has_cursor(span: Span, offset: Int) -> Bool { span.start <= offset <= span.end }

spec fn has_character(span: Span, offset: Int) -> Bool { span.start <= offset < span.end }

spec fn is_cut_by(span: Span, offset: Int) -> Bool { span.start < offset < span.end }
