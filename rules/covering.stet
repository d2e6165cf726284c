// Which nodes a range covers at any depth, and why the search finds them. None of this is compiled.

part of spantree

// The whole rule for listing a node, for a range that isn't outside the tree.
spec fn is_largest_inside(nodes: [Node], node: NodeId, range: Span, empty: EmptyNodes) -> Bool {
  is_inside(nodes, node, range)
    and not has_parent_inside(nodes, node, range)
    and (counts(nodes[node.index].span, empty) or nodes[node.index].parent is none)
}

spec fn has_parent_inside(nodes: [Node], node: NodeId, range: Span) -> Bool {
  node.index < nodes.size
    and nodes[node.index].parent is some(parent)
    and is_inside(nodes, parent, range)
}

// The rest is for the proof of Tree.largest_covered_by.

spec fn leaves_none_out(
  nodes: [Node],
  found: [NodeId],
  pending: [NodeId],
  range: Span,
  empty: EmptyNodes,
) -> Bool {
  every node: NodeId {
    if is_largest_inside(nodes, node, range, empty) {
      found.has(node) or any above in pending { is_within(nodes, node, above) }
    }
  }
}

// A node that's to be listed is below `top` only if the range cuts or touches `top`, and then it's
// within a child that the range touches.
proof fn where_largest_lie(nodes: [Node], top: NodeId, range: Span, empty: EmptyNodes) {
  require is_linked(nodes), top.index < nodes.size

  claim every node: NodeId {
    if node != top
        and is_largest_inside(nodes, node, range, empty)
        and is_within(nodes, node, top) {
      not is_inside(nodes, top, range)
        and nodes[top.index].span.touches(range)
        and (empty is :include or share_text(nodes[top.index].span, range))
        and any child in nodes[top.index].children {
          is_within(nodes, node, child) and nodes[child.index].span.touches(range)
        }
    }
  } by {
    is_within_a_child(nodes, node, top)
    if nodes[node.index].parent is some(parent) { ancestor_contains(nodes, parent, top) }
  }
}
