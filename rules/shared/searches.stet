// The invariants of the two kinds of search: one that goes straight down from the root, and one
// that keeps a stack. None of this is compiled.

part of spantree

// Whether the way from the root to `node` passed by no child that contains start..end.
spec fn missed_no_turn(nodes: [Node], node: NodeId, start: Int, end: Int) -> Bool {
  every other: NodeId {
    if is_around(nodes, other, start, end)
        and nodes[other.index].parent is some(parent)
        and parent != node
        and is_within(nodes, node, parent) {
      is_within(nodes, node, other)
    }
  }
}

// A search that missed no turn, and can go no further, is within every node around start..end.
proof fn ends_deepest(nodes: [Node], node: NodeId, other: NodeId, start: Int, end: Int) {
  require is_linked(nodes), node.index < nodes.size, is_within(nodes, node, root_id)
  require missed_no_turn(nodes, node, start, end)
  require every child in nodes[node.index].children { not is_around(nodes, child, start, end) }
  decreases other.index

  claim if is_around(nodes, other, start, end) { is_within(nodes, node, other) }

  if other.index < nodes.size and nodes[other.index].parent is some(parent) {
    ends_deepest(nodes, node, parent, start, end)
  }
}

// The stack has the node that's furthest to the preferred side on top.
spec fn is_stacked(nodes: [Node], pending: [NodeId], side: Side) -> Bool {
  every j, node in pending {
    node.index < nodes.size and every i in 0..j { is_further(nodes, node, pending[i], side) }
  }
}

// A node is only stacked once its parent has been seen, and never again, so the search ends.
spec fn visits_once(nodes: [Node], pending: [NodeId], is_seen: [Bool]) -> Bool {
  is_seen.size == nodes.size
    and has_no_repeats(pending)
    and (every node in pending { node.index < nodes.size and not is_seen[node.index] })
    and every node: NodeId {
      if node.index < nodes.size
          and (is_seen[node.index] or pending.has(node))
          and nodes[node.index].parent is some(parent) {
        is_seen.get(parent.index) == true
      }
    }
}

proof fn children_are_new(
  nodes: [Node],
  rest: [NodeId],
  top: NodeId,
  pushed: [NodeId],
  is_seen: [Bool],
) {
  require is_linked(nodes), visits_once(nodes, rest + [top], is_seen), has_no_repeats(pushed)
  require every child in pushed {
    child.index < nodes.size and nodes[child.index].parent == top
  }

  claim top.index < is_seen.size
    and visits_once(nodes, rest + pushed, is_seen.with_item_at(top.index, true))
}
