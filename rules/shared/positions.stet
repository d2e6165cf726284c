// How a node lies relative to a cursor or a range. None of this is compiled.

part of spantree

// Whether the preference lets a node with this span be chosen.
spec fn counts(span: Span, empty: EmptyNodes) -> Bool { span.start < span.end or empty is :include }

// The offset at which the character that a cursor points at starts.
spec fn pointed_at(offset: Int, side: Side) -> Int {
  if side is :left { offset - 1 } else { offset }
}

spec fn share_text(a: Span, b: Span) -> Bool { max(a.start, b.start) < min(a.end, b.end) }

spec fn is_around(nodes: [Node], node: NodeId, start: Int, end: Int) -> Bool {
  node.index < nodes.size
    and nodes[node.index].span.start <= start
    and end <= nodes[node.index].span.end
}

spec fn is_inside(nodes: [Node], node: NodeId, range: Span) -> Bool {
  node.index < nodes.size
    and range.start <= nodes[node.index].span.start
    and nodes[node.index].span.end <= range.end
}

// Of the ranges that only meet the root at an end, just a cursor is in the tree.
spec fn is_outside(range: Span, root: Span) -> Bool {
  if range.start == range.end {
    range.start < root.start or range.start > root.end
  } else {
    range.end <= root.start or range.start >= root.end
  }
}
