// Shows that the rule for the node at a cursor leaves nothing open: two nodes never both meet it.
// None of this is compiled.

part of spantree

proof fn only_one_node_at(
  nodes: [Node],
  a: NodeId,
  b: NodeId,
  offset: Int,
  preference: Preference,
) {
  require is_linked(nodes), every node in nodes { are_in_order(nodes, node.children) }
  require is_node_at(nodes, a, offset, preference), is_node_at(nodes, b, offset, preference)

  claim a == b

  if preference.empty is :include and has_empty_node_at(nodes, offset) {
    further_goes_one_way(nodes, a, b, preference.boundary)
  } else {
    // Each is within the other, so they're one node.
    way_has_one_end(nodes, a, b, offset, preference)
    way_has_one_end(nodes, b, a, offset, preference)
    ancestors_come_first(nodes, a, b)
    ancestors_come_first(nodes, b, a)
  }
}

proof fn ancestors_come_first(nodes: [Node], node: NodeId, ancestor: NodeId) {
  decreases node.index

  claim if is_within(nodes, node, ancestor) { ancestor.index <= node.index }

  if node.index < nodes.size
      and nodes[node.index].parent is some(parent)
      and parent.index < node.index {
    ancestors_come_first(nodes, parent, ancestor)
  }
}

// A node can't be within both of two siblings.
proof fn siblings_share_nothing(nodes: [Node], node: NodeId, a: NodeId, b: NodeId) {
  require is_linked(nodes), a.index < nodes.size, b.index < nodes.size
  require a != b, nodes[a.index].parent == nodes[b.index].parent
  decreases node.index

  claim not (is_within(nodes, node, a) and is_within(nodes, node, b))

  if node.index < nodes.size and nodes[node.index].parent is some(parent) {
    siblings_share_nothing(nodes, parent, a, b)
    ancestors_come_first(nodes, parent, a)
    ancestors_come_first(nodes, parent, b)
  }
}

proof fn ancestors_are_in_line(nodes: [Node], node: NodeId, a: NodeId, b: NodeId) {
  require is_within(nodes, node, a), is_within(nodes, node, b)
  decreases node.index

  claim is_within(nodes, a, b) or is_within(nodes, b, a)

  if node != a and node != b and nodes[node.index].parent is some(parent) {
    ancestors_are_in_line(nodes, parent, a, b)
  }
}

// The ways to two nodes part in only one place.
proof fn ways_part_once(
  nodes: [Node],
  b: NodeId,
  low_a: NodeId,
  low_b: NodeId,
  high_a: NodeId,
  high_b: NodeId,
) {
  require is_linked(nodes), every node in [low_a, low_b, high_a, high_b] { node.index < nodes.size }
  require nodes[low_a.index].parent == nodes[low_b.index].parent
  require nodes[high_a.index].parent == nodes[high_b.index].parent, high_a != high_b
  require is_within(nodes, b, low_b), is_within(nodes, b, high_b)

  claim if is_within(nodes, low_a, high_a) { low_a == high_a and low_b == high_b }

  within_chains(nodes, b, low_b, high_a)
  siblings_share_nothing(nodes, b, high_a, high_b)
}

proof fn further_goes_one_way(nodes: [Node], a: NodeId, b: NodeId, side: Side) {
  require is_linked(nodes)

  claim not (is_further(nodes, a, b, side) and is_further(nodes, b, a, side))

  prove every a1: NodeId, b1: NodeId, a2: NodeId, b2: NodeId {
    if is_within(nodes, a, a1)
        and is_within(nodes, b, b1)
        and is_further_sibling(nodes, a1, b1, side)
        and is_within(nodes, a, a2)
        and is_within(nodes, b, b2) {
      not is_further_sibling(nodes, b2, a2, side)
    }
  } by {
    ancestors_are_in_line(nodes, a, a1, a2)
    ways_part_once(nodes, b, a1, b1, a2, b2)
    ways_part_once(nodes, b, a2, b2, a1, b1)
  }
}

proof fn only_one_choice(
  nodes: [Node],
  parent: NodeId,
  a: NodeId?,
  b: NodeId?,
  offset: Int,
  preference: Preference,
) {
  require parent.index < nodes.size, are_in_order(nodes, nodes[parent.index].children)
  require preference.empty is :skip or not has_empty_node_at(nodes, offset)
  require is_cursor_choice(nodes, parent, offset, preference, a)
  require is_cursor_choice(nodes, parent, offset, preference, b)

  claim a == b
}

proof fn ancestors_are_on_the_way(
  nodes: [Node],
  node: NodeId,
  ancestor: NodeId,
  offset: Int,
  preference: Preference,
) {
  require is_on_cursors_way(nodes, node, offset, preference)
  decreases node.index

  claim if is_within(nodes, node, ancestor) {
    is_on_cursors_way(nodes, ancestor, offset, preference)
  }

  if nodes[node.index].parent is some(parent) {
    ancestors_are_on_the_way(nodes, parent, ancestor, offset, preference)
  }
}

// Where the cursor stops is within every node on its way.
proof fn way_has_one_end(
  nodes: [Node],
  end: NodeId,
  step: NodeId,
  offset: Int,
  preference: Preference,
) {
  require is_linked(nodes), every node in nodes { are_in_order(nodes, node.children) }
  require preference.empty is :skip or not has_empty_node_at(nodes, offset)
  require is_node_at(nodes, end, offset, preference),
    is_on_cursors_way(nodes, step, offset, preference)
  decreases step.index

  claim is_within(nodes, end, step)

  root_contains(nodes, end)
  if nodes[step.index].parent is some(parent) {
    way_has_one_end(nodes, end, parent, offset, preference)

    is_within_a_child(nodes, end, parent)
    prove every child in nodes[parent.index].children {
      if is_within(nodes, end, child) { child == step }
    } by {
      ancestors_are_on_the_way(nodes, end, child, offset, preference)
      only_one_choice(nodes, parent, step, child, offset, preference)
    }
  }
}
