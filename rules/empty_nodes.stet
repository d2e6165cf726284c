// Which empty node a cursor finds, and why the search finds it. None of this is compiled.

part of spantree

spec fn is_empty_at(nodes: [Node], node: NodeId, offset: Int) -> Bool {
  node.index < nodes.size and nodes[node.index].span.start == offset == nodes[node.index].span.end
}

spec fn has_empty_node_at(nodes: [Node], offset: Int) -> Bool {
  any node: NodeId { is_empty_at(nodes, node, offset) }
}

spec fn is_empty_leaf_at(nodes: [Node], node: NodeId, offset: Int) -> Bool {
  is_empty_at(nodes, node, offset) and nodes[node.index].children.size == 0
}

// Of the empty leaves at an offset, this is the one that's furthest to the preferred side.
spec fn is_preferred_leaf(nodes: [Node], node: NodeId, offset: Int, side: Side) -> Bool {
  is_empty_leaf_at(nodes, node, offset) and every other: NodeId {
    if other != node and is_empty_leaf_at(nodes, other, offset) {
      is_further(nodes, node, other, side)
    }
  }
}

// Where the ways from the root to a and to b part, the way to a goes further to that side.
spec fn is_further(nodes: [Node], a: NodeId, b: NodeId, side: Side) -> Bool {
  any above_a: NodeId, above_b: NodeId {
    is_within(nodes, a, above_a)
      and is_within(nodes, b, above_b)
      and is_further_sibling(nodes, above_a, above_b, side)
  }
}

spec fn is_further_sibling(nodes: [Node], a: NodeId, b: NodeId, side: Side) -> Bool {
  a.index < nodes.size
    and b.index < nodes.size
    and nodes[a.index].parent == nodes[b.index].parent
    and match side {
      :left => comes_before(nodes[a.index], nodes[b.index])
      :right => comes_before(nodes[b.index], nodes[a.index])
    }
}

// The rest is for the proof of Tree.empty_leaf_at.

// The stack has the node that's furthest to the preferred side on top.
spec fn is_stacked(nodes: [Node], pending: [NodeId], side: Side) -> Bool {
  every j, node in pending {
    node.index < nodes.size and every i in 0..j { is_further(nodes, node, pending[i], side) }
  }
}

spec fn holds_every_leaf(nodes: [Node], pending: [NodeId], offset: Int) -> Bool {
  every leaf: NodeId {
    if is_empty_leaf_at(nodes, leaf, offset) {
      any node in pending { is_within(nodes, leaf, node) }
    }
  }
}

proof fn within_chains(nodes: [Node], a: NodeId, b: NodeId, c: NodeId) {
  decreases a.index

  claim if is_within(nodes, a, b) and is_within(nodes, b, c) { is_within(nodes, a, c) }

  if a.index < nodes.size and nodes[a.index].parent is some(parent) and parent.index < a.index {
    within_chains(nodes, parent, b, c)
  }
}

proof fn further_is_inherited(
  nodes: [Node],
  a: NodeId,
  b: NodeId,
  in_a: NodeId,
  in_b: NodeId,
  side: Side,
) {
  require is_further(nodes, a, b, side), is_within(nodes, in_a, a), is_within(nodes, in_b, b)

  claim is_further(nodes, in_a, in_b, side)
}

proof fn is_within_a_child(nodes: [Node], node: NodeId, ancestor: NodeId) {
  require is_linked(nodes), node.index < nodes.size, ancestor.index < nodes.size
  decreases node.index

  claim if node != ancestor and is_within(nodes, node, ancestor) {
    any child in nodes[ancestor.index].children {
      is_within(nodes, node, child) and nodes[child.index].span.contains(nodes[node.index].span)
    }
  }

  if nodes[node.index].parent is some(parent) { is_within_a_child(nodes, parent, ancestor) }
}

proof fn empty_node_has_a_leaf(nodes: [Node], node: NodeId, offset: Int) {
  require is_linked(nodes), is_empty_at(nodes, node, offset)
  decreases nodes.size - node.index

  claim any leaf: NodeId { is_empty_leaf_at(nodes, leaf, offset) }

  if nodes[node.index].children.first() is some(child) {
    empty_node_has_a_leaf(nodes, child, offset)
  }
}

proof fn top_leaf_is_preferred(
  nodes: [Node],
  rest: [NodeId],
  top: NodeId,
  offset: Int,
  side: Side,
) {
  require is_linked(nodes), is_empty_leaf_at(nodes, top, offset)
  require is_stacked(nodes, rest + [top], side), holds_every_leaf(nodes, rest + [top], offset)

  claim is_preferred_leaf(nodes, top, offset, side)

  prove every other: NodeId {
    if other != top and is_empty_leaf_at(nodes, other, offset) {
      is_further(nodes, top, other, side)
    }
  } by {
    is_within_a_child(nodes, other, top)
    if rest.first_where(node => is_within(nodes, other, node)) is some(node) {
      further_is_inherited(nodes, top, node, top, other, side)
    }
  }
}

// Replacing the top of the stack with its children at the offset keeps both of its rules.
proof fn children_replace_top(
  nodes: [Node],
  rest: [NodeId],
  top: NodeId,
  pushed: [NodeId],
  offset: Int,
  side: Side,
) {
  require is_linked(nodes), top.index < nodes.size, not is_empty_leaf_at(nodes, top, offset)
  require is_stacked(nodes, rest + [top], side), holds_every_leaf(nodes, rest + [top], offset)
  require every j, child in pushed {
    child.index < nodes.size
      and nodes[child.index].parent == top
      and every i in 0..j { is_further_sibling(nodes, child, pushed[i], side) }
  }

  require every child in nodes[top.index].children {
    if is_around(nodes, child, offset, offset) { pushed.has(child) }
  }

  claim is_stacked(nodes, rest + pushed, side), holds_every_leaf(nodes, rest + pushed, offset)

  prove every leaf: NodeId {
    if is_empty_leaf_at(nodes, leaf, offset) and is_within(nodes, leaf, top) {
      any child in pushed { is_within(nodes, leaf, child) }
    }
  } by {
    is_within_a_child(nodes, leaf, top)
  }
}

// A node is only stacked once its parent has been seen, and never again, so the search ends.
spec fn visits_once(nodes: [Node], pending: [NodeId], is_seen: [Bool]) -> Bool {
  is_seen.size == nodes.size
    and has_no_repeats(pending)
    and (every node in pending { node.index < nodes.size and not is_seen[node.index] })
    and every node: NodeId {
      if node.index < nodes.size
          and (is_seen[node.index] or pending.has(node))
          and nodes[node.index].parent is some(parent) {
        is_seen.get(parent.index) == true
      }
    }
}

proof fn children_are_new(
  nodes: [Node],
  rest: [NodeId],
  top: NodeId,
  pushed: [NodeId],
  is_seen: [Bool],
) {
  require is_linked(nodes), visits_once(nodes, rest + [top], is_seen), has_no_repeats(pushed)
  require every child in pushed {
    child.index < nodes.size and nodes[child.index].parent == top
  }

  claim top.index < is_seen.size
    and visits_once(nodes, rest + pushed, is_seen.with_item_at(top.index, true))
}
