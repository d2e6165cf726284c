// What a range snaps to. None of this is compiled.

part of spantree

// The nodes have one parent and are in order, and the span begins and ends exactly where they do.
spec fn are_whole_siblings(nodes: [Node], run: Siblings) -> Bool {
  first = run.nodes.first() else return false
  last = run.nodes[run.nodes.size - 1]
  are_in_order(nodes, run.nodes)
    and run.span.start == nodes[first.index].span.start
    and run.span.end == nodes[last.index].span.end
    and every node in run.nodes { nodes[node.index].parent == nodes[first.index].parent }
}

spec fn is_deepest_around(nodes: [Node], node: NodeId, range: Span) -> Bool {
  is_around(nodes, node, range.start, range.end) and every other: NodeId {
    if is_around(nodes, other, range.start, range.end) { is_within(nodes, node, other) }
  }
}

// What a range with some text in it snaps to, given the deepest node around it.
spec fn is_snapped_within(
  nodes: [Node],
  found: [NodeId],
  around: NodeId,
  range: Span,
  preference: Preference,
) -> Bool {
  if around.index >= nodes.size { return false }
  if nodes[around.index].span == range { return found == [around] }

  children = nodes[around.index].children
  if any child in children { reaches(nodes, child, range, preference.empty) } {
    every node: NodeId {
      found.has(node) == (children.has(node) and reaches(nodes, node, range, preference.empty))
    }
  } else {
    found is [only]
      and is_gap_choice(nodes, around, range, preference, if only == around { none } else { only })
  }
}

// The whole rule for snapping a range that's inside the root.
spec fn is_snapped(nodes: [Node], found: [NodeId], range: Span, preference: Preference) -> Bool {
  if range.start == range.end {
    found is [only] and is_node_at(nodes, only, range.start, preference)
  } else {
    any around: NodeId {
      is_deepest_around(nodes, around, range)
        and is_snapped_within(nodes, found, around, range, preference)
    }
  }
}

spec fn reaches(nodes: [Node], node: NodeId, range: Span, empty: EmptyNodes) -> Bool {
  if node.index >= nodes.size { return false }
  span = nodes[node.index].span
  share_text(span, range)
    or (empty is :include and range.start <= span.start and span.end <= range.end)
}

// The node has text, and is inside the range, which is inside its parent.
spec fn is_enclosed_child(nodes: [Node], node: NodeId, range: Span) -> Bool {
  node.index < nodes.size
    and range.start <= nodes[node.index].span.start < nodes[node.index].span.end <= range.end
    and nodes[node.index].parent is some(parent)
    and is_around(nodes, parent, range.start, range.end)
}

// Snapping gives such a node, or else the deepest one whose span is the whole range.
proof fn enclosed_child_is_snapped(
  nodes: [Node],
  found: [NodeId],
  node: NodeId,
  range: Span,
  preference: Preference,
) {
  require is_linked(nodes), every other in nodes { are_in_order(nodes, other.children) }
  require is_enclosed_child(nodes, node, range), is_snapped(nodes, found, range, preference)

  claim any kept in found {
    is_inside(nodes, kept, range) and nodes[kept.index].span.contains(nodes[node.index].span)
  }

  prove every around: NodeId {
    if is_deepest_around(nodes, around, range) {
      nodes[node.index].parent == around or nodes[around.index].span == range
    }
  } by {
    if nodes[node.index].parent is some(parent) { is_within_a_child(nodes, around, parent) }
  }
}
