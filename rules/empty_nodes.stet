// Which empty node a cursor finds, and why the search finds it. None of this is compiled.

part of spantree

spec fn is_empty_at(nodes: [Node], node: NodeId, offset: Int) -> Bool {
  node.index < nodes.size and nodes[node.index].span.start == offset == nodes[node.index].span.end
}

spec fn has_empty_node_at(nodes: [Node], offset: Int) -> Bool {
  any node: NodeId { is_empty_at(nodes, node, offset) }
}

spec fn is_empty_leaf_at(nodes: [Node], node: NodeId, offset: Int) -> Bool {
  is_empty_at(nodes, node, offset) and nodes[node.index].children.size == 0
}

// Of the empty leaves at an offset, this is the one that's furthest to the preferred side.
spec fn is_preferred_leaf(nodes: [Node], node: NodeId, offset: Int, side: Side) -> Bool {
  is_empty_leaf_at(nodes, node, offset) and every other: NodeId {
    if other != node and is_empty_leaf_at(nodes, other, offset) {
      is_further(nodes, node, other, side)
    }
  }
}

// The rest is for the proof of Tree.empty_leaf_at.

// The node holds the leaf, or else is sure to hold one that's preferred to it.
spec fn holds_or_beats(nodes: [Node], node: NodeId, leaf: NodeId, offset: Int, side: Side) -> Bool {
  is_within(nodes, leaf, node)
    or (is_empty_at(nodes, node, offset) and is_further(nodes, node, leaf, side))
}

spec fn loses_no_leaf(nodes: [Node], pending: [NodeId], offset: Int, side: Side) -> Bool {
  every leaf: NodeId {
    if is_empty_leaf_at(nodes, leaf, offset) {
      any node in pending { holds_or_beats(nodes, node, leaf, offset, side) }
    }
  }
}

// Each child at the offset is kept, unless an empty one that's further to the preferred side is.
spec fn loses_no_child(
  nodes: [Node],
  kept: [NodeId],
  parent: NodeId,
  offset: Int,
  side: Side,
) -> Bool {
  parent.index < nodes.size and every child in nodes[parent.index].children {
    if is_around(nodes, child, offset, offset) and not kept.has(child) {
      any other in kept {
        is_empty_at(nodes, other, offset) and is_further_sibling(nodes, other, child, side)
      }
    }
  }
}

proof fn empty_node_has_a_leaf(nodes: [Node], node: NodeId, offset: Int) {
  require is_linked(nodes), is_empty_at(nodes, node, offset)
  decreases nodes.size - node.index

  claim any leaf: NodeId { is_empty_leaf_at(nodes, leaf, offset) }

  if nodes[node.index].children.first() is some(child) {
    empty_node_has_a_leaf(nodes, child, offset)
  }
}

proof fn top_leaf_is_preferred(
  nodes: [Node],
  rest: [NodeId],
  top: NodeId,
  offset: Int,
  side: Side,
) {
  require is_linked(nodes), is_empty_leaf_at(nodes, top, offset)
  require is_stacked(nodes, rest + [top], side), loses_no_leaf(nodes, rest + [top], offset, side)

  claim is_preferred_leaf(nodes, top, offset, side)

  prove every other: NodeId {
    if other != top and is_empty_leaf_at(nodes, other, offset) {
      is_further(nodes, top, other, side)
    }
  } by {
    is_within_a_child(nodes, other, top)
    if rest.first_where(node => holds_or_beats(nodes, node, other, offset, side)) is some(node) {
      if is_within(nodes, other, node) {
        further_is_inherited(nodes, top, node, top, other, side)
      } else {
        further_chains(nodes, top, node, other, side)
      }
    }
  }
}

// Replacing the top of the stack with its children at the offset keeps both of its rules, even if
// those behind an empty one are left out.
proof fn children_replace_top(
  nodes: [Node],
  rest: [NodeId],
  top: NodeId,
  pushed: [NodeId],
  offset: Int,
  side: Side,
) {
  require is_linked(nodes), top.index < nodes.size, not is_empty_leaf_at(nodes, top, offset)
  require is_stacked(nodes, rest + [top], side), loses_no_leaf(nodes, rest + [top], offset, side)
  require every j, child in pushed {
    child.index < nodes.size
      and nodes[child.index].parent == top
      and every i in 0..j { is_further_sibling(nodes, child, pushed[i], side) }
  }

  require loses_no_child(nodes, pushed, top, offset, side)

  claim is_stacked(nodes, rest + pushed, side), loses_no_leaf(nodes, rest + pushed, offset, side)

  prove every leaf: NodeId {
    if is_empty_leaf_at(nodes, leaf, offset) and is_within(nodes, leaf, top) {
      any child in pushed { holds_or_beats(nodes, child, leaf, offset, side) }
    }
  } by {
    is_within_a_child(nodes, leaf, top)
  }

  // An empty node's children are empty too, so any of them beats the leaves that it did.
  prove every leaf: NodeId {
    if is_empty_at(nodes, top, offset) and is_further(nodes, top, leaf, side) {
      pushed.size > 0 and holds_or_beats(nodes, pushed[0], leaf, offset, side)
    }
  }
}
