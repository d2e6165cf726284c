// Which empty node a cursor finds, and why the search finds it. None of this is compiled.

part of spantree

spec fn is_empty_at(nodes: [Node], node: NodeId, offset: Int) -> Bool {
  node.index < nodes.size and nodes[node.index].span.start == offset == nodes[node.index].span.end
}

spec fn has_empty_node_at(nodes: [Node], offset: Int) -> Bool {
  any node: NodeId { is_empty_at(nodes, node, offset) }
}

spec fn is_empty_leaf_at(nodes: [Node], node: NodeId, offset: Int) -> Bool {
  is_empty_at(nodes, node, offset) and nodes[node.index].children.size == 0
}

// Of the empty leaves at an offset, this is the one that's furthest to the preferred side.
spec fn is_preferred_leaf(nodes: [Node], node: NodeId, offset: Int, side: Side) -> Bool {
  is_empty_leaf_at(nodes, node, offset) and every other: NodeId {
    if other != node and is_empty_leaf_at(nodes, other, offset) {
      is_further(nodes, node, other, side)
    }
  }
}

// Where the ways from the root to a and to b part, the way to a goes further to that side.
spec fn is_further(nodes: [Node], a: NodeId, b: NodeId, side: Side) -> Bool {
  any above_a: NodeId, above_b: NodeId {
    is_within(nodes, a, above_a)
      and is_within(nodes, b, above_b)
      and is_further_sibling(nodes, above_a, above_b, side)
  }
}

spec fn is_further_sibling(nodes: [Node], a: NodeId, b: NodeId, side: Side) -> Bool {
  a.index < nodes.size
    and b.index < nodes.size
    and nodes[a.index].parent == nodes[b.index].parent
    and match side {
      :left => comes_before(nodes[a.index], nodes[b.index])
      :right => comes_before(nodes[b.index], nodes[a.index])
    }
}

// The rest is for the proof of Tree.empty_leaf_at.

// The stack has the node that's furthest to the preferred side on top.
spec fn is_stacked(nodes: [Node], pending: [NodeId], side: Side) -> Bool {
  every j, node in pending {
    node.index < nodes.size and every i in 0..j { is_further(nodes, node, pending[i], side) }
  }
}

// The node holds the leaf, or else is sure to hold one that's preferred to it.
spec fn holds_or_beats(nodes: [Node], node: NodeId, leaf: NodeId, offset: Int, side: Side) -> Bool {
  is_within(nodes, leaf, node)
    or (is_empty_at(nodes, node, offset) and is_further(nodes, node, leaf, side))
}

spec fn loses_no_leaf(nodes: [Node], pending: [NodeId], offset: Int, side: Side) -> Bool {
  every leaf: NodeId {
    if is_empty_leaf_at(nodes, leaf, offset) {
      any node in pending { holds_or_beats(nodes, node, leaf, offset, side) }
    }
  }
}

// Each child at the offset is kept, unless an empty one that's further to the preferred side is.
spec fn loses_no_child(
  nodes: [Node],
  kept: [NodeId],
  parent: NodeId,
  offset: Int,
  side: Side,
) -> Bool {
  parent.index < nodes.size and every child in nodes[parent.index].children {
    if is_around(nodes, child, offset, offset) and not kept.has(child) {
      any other in kept {
        is_empty_at(nodes, other, offset) and is_further_sibling(nodes, other, child, side)
      }
    }
  }
}

proof fn within_chains(nodes: [Node], a: NodeId, b: NodeId, c: NodeId) {
  decreases a.index

  claim if is_within(nodes, a, b) and is_within(nodes, b, c) { is_within(nodes, a, c) }

  if a.index < nodes.size and nodes[a.index].parent is some(parent) and parent.index < a.index {
    within_chains(nodes, parent, b, c)
  }
}

proof fn further_is_inherited(
  nodes: [Node],
  a: NodeId,
  b: NodeId,
  in_a: NodeId,
  in_b: NodeId,
  side: Side,
) {
  require is_further(nodes, a, b, side), is_within(nodes, in_a, a), is_within(nodes, in_b, b)

  claim is_further(nodes, in_a, in_b, side)
}

proof fn further_chains(nodes: [Node], a: NodeId, b: NodeId, c: NodeId, side: Side) {
  require is_linked(nodes), is_further(nodes, a, b, side), is_further(nodes, b, c, side)

  claim is_further(nodes, a, c, side)

  prove every a1: NodeId, b1: NodeId, b2: NodeId, c2: NodeId {
    if is_within(nodes, a, a1)
        and is_within(nodes, b, b1)
        and is_further_sibling(nodes, a1, b1, side)
        and is_within(nodes, b, b2)
        and is_within(nodes, c, c2)
        and is_further_sibling(nodes, b2, c2, side) {
      is_further(nodes, a, c, side)
    }
  } by {
    ancestors_are_in_line(nodes, b, b1, b2)
    within_chains(nodes, a, a1, b2)  // The way to c may leave the way to b first,
    within_chains(nodes, c, c2, b1)  // or the way to a may, or else both leave it at one node.
    prove if b1 == b2 { is_further_sibling(nodes, a1, c2, side) }
  }
}

proof fn is_within_a_child(nodes: [Node], node: NodeId, ancestor: NodeId) {
  require is_linked(nodes), node.index < nodes.size, ancestor.index < nodes.size
  decreases node.index

  claim if node != ancestor and is_within(nodes, node, ancestor) {
    any child in nodes[ancestor.index].children {
      is_within(nodes, node, child) and nodes[child.index].span.contains(nodes[node.index].span)
    }
  }

  if nodes[node.index].parent is some(parent) { is_within_a_child(nodes, parent, ancestor) }
}

proof fn empty_node_has_a_leaf(nodes: [Node], node: NodeId, offset: Int) {
  require is_linked(nodes), is_empty_at(nodes, node, offset)
  decreases nodes.size - node.index

  claim any leaf: NodeId { is_empty_leaf_at(nodes, leaf, offset) }

  if nodes[node.index].children.first() is some(child) {
    empty_node_has_a_leaf(nodes, child, offset)
  }
}

proof fn top_leaf_is_preferred(
  nodes: [Node],
  rest: [NodeId],
  top: NodeId,
  offset: Int,
  side: Side,
) {
  require is_linked(nodes), is_empty_leaf_at(nodes, top, offset)
  require is_stacked(nodes, rest + [top], side), loses_no_leaf(nodes, rest + [top], offset, side)

  claim is_preferred_leaf(nodes, top, offset, side)

  prove every other: NodeId {
    if other != top and is_empty_leaf_at(nodes, other, offset) {
      is_further(nodes, top, other, side)
    }
  } by {
    is_within_a_child(nodes, other, top)
    if rest.first_where(node => holds_or_beats(nodes, node, other, offset, side)) is some(node) {
      if is_within(nodes, other, node) {
        further_is_inherited(nodes, top, node, top, other, side)
      } else {
        further_chains(nodes, top, node, other, side)
      }
    }
  }
}

// Replacing the top of the stack with its children at the offset keeps both of its rules, even if
// those behind an empty one are left out.
proof fn children_replace_top(
  nodes: [Node],
  rest: [NodeId],
  top: NodeId,
  pushed: [NodeId],
  offset: Int,
  side: Side,
) {
  require is_linked(nodes), top.index < nodes.size, not is_empty_leaf_at(nodes, top, offset)
  require is_stacked(nodes, rest + [top], side), loses_no_leaf(nodes, rest + [top], offset, side)
  require every j, child in pushed {
    child.index < nodes.size
      and nodes[child.index].parent == top
      and every i in 0..j { is_further_sibling(nodes, child, pushed[i], side) }
  }

  require loses_no_child(nodes, pushed, top, offset, side)

  claim is_stacked(nodes, rest + pushed, side), loses_no_leaf(nodes, rest + pushed, offset, side)

  prove every leaf: NodeId {
    if is_empty_leaf_at(nodes, leaf, offset) and is_within(nodes, leaf, top) {
      any child in pushed { holds_or_beats(nodes, child, leaf, offset, side) }
    }
  } by {
    is_within_a_child(nodes, leaf, top)
  }

  // An empty node's children are empty too, so any of them beats the leaves that it did.
  prove every leaf: NodeId {
    if is_empty_at(nodes, top, offset) and is_further(nodes, top, leaf, side) {
      pushed.size > 0 and holds_or_beats(nodes, pushed[0], leaf, offset, side)
    }
  }
}

// A node is only stacked once its parent has been seen, and never again, so the search ends.
spec fn visits_once(nodes: [Node], pending: [NodeId], is_seen: [Bool]) -> Bool {
  is_seen.size == nodes.size
    and has_no_repeats(pending)
    and (every node in pending { node.index < nodes.size and not is_seen[node.index] })
    and every node: NodeId {
      if node.index < nodes.size
          and (is_seen[node.index] or pending.has(node))
          and nodes[node.index].parent is some(parent) {
        is_seen.get(parent.index) == true
      }
    }
}

proof fn children_are_new(
  nodes: [Node],
  rest: [NodeId],
  top: NodeId,
  pushed: [NodeId],
  is_seen: [Bool],
) {
  require is_linked(nodes), visits_once(nodes, rest + [top], is_seen), has_no_repeats(pushed)
  require every child in pushed {
    child.index < nodes.size and nodes[child.index].parent == top
  }

  claim top.index < is_seen.size
    and visits_once(nodes, rest + pushed, is_seen.with_item_at(top.index, true))
}
