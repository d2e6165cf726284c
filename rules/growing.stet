// Which node a selection grows to. None of this is compiled.

part of spantree

spec fn is_larger(span: Span, than: Span) -> Bool {
  span.start <= than.start
    and than.end <= span.end
    and span.end - span.start > than.end - than.start
}

spec fn is_smallest_around_both(span: Span, a: Span, b: Span) -> Bool {
  span.contains(a) and span.contains(b) and every other: Span {
    if other.contains(a) and other.contains(b) { other.contains(span) }
  }
}

// Whether `node` is within every node that's larger than the range and is around its text, or for
// a cursor, around the character that it points at.
spec fn skips_no_level(nodes: [Node], node: NodeId, range: Span, side: Side) -> Bool {
  start = if range.start == range.end { pointed_at(range.start, side) } else { range.start }
  end = if range.start == range.end { start + 1 } else { range.end }
  every other: NodeId {
    if is_around(nodes, other, start, end) and is_larger(nodes[other.index].span, range) {
      is_within(nodes, node, other)
    }
  }
}

// Whether the way up from `lowest` reaches `node` without passing one that's larger than the range.
spec fn is_first_above(nodes: [Node], node: NodeId, lowest: NodeId, range: Span) -> Bool {
  is_within(nodes, lowest, node) and every other: NodeId {
    if other.index < nodes.size
        and is_within(nodes, lowest, other)
        and is_larger(nodes[other.index].span, range) {
      is_within(nodes, node, other)
    }
  }
}

// A cursor grows from the node at it, in a gap too. Empty nodes are skipped.
spec fn grows_from_cursor(
  nodes: [Node],
  node: NodeId,
  cursor: Span,
  preference: Preference,
) -> Bool {
  any lowest: NodeId {
    is_node_at(nodes, lowest, cursor.start, Preference { ..preference, empty: :skip })
      and is_first_above(nodes, node, lowest, cursor)
  }
}
