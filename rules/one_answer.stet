// Shows that the rule for the node at a cursor leaves nothing open: two nodes never both meet it.
// None of this is compiled.

part of spantree

proof fn only_one_node_at(
  nodes: [Node],
  a: NodeId,
  b: NodeId,
  offset: Int,
  preference: Preference,
) {
  require is_linked(nodes), every node in nodes { are_in_order(nodes, node.children) }
  require is_node_at(nodes, a, offset, preference), is_node_at(nodes, b, offset, preference)

  claim a == b

  if preference.empty is :include and has_empty_node_at(nodes, offset) {
    further_goes_one_way(nodes, a, b, preference.boundary)
  } else {
    // Each is within the other, so they're one node.
    way_has_one_end(nodes, a, b, offset, preference)
    way_has_one_end(nodes, b, a, offset, preference)
    ancestors_come_first(nodes, a, b)
    ancestors_come_first(nodes, b, a)
  }
}

proof fn only_one_choice(
  nodes: [Node],
  parent: NodeId,
  a: NodeId?,
  b: NodeId?,
  offset: Int,
  preference: Preference,
) {
  require parent.index < nodes.size, are_in_order(nodes, nodes[parent.index].children)
  require preference.empty is :skip or not has_empty_node_at(nodes, offset)
  require is_cursor_choice(nodes, parent, offset, preference, a)
  require is_cursor_choice(nodes, parent, offset, preference, b)

  claim a == b
}

proof fn ancestors_are_on_the_way(
  nodes: [Node],
  node: NodeId,
  ancestor: NodeId,
  offset: Int,
  preference: Preference,
) {
  require is_on_cursors_way(nodes, node, offset, preference)
  decreases node.index

  claim if is_within(nodes, node, ancestor) {
    is_on_cursors_way(nodes, ancestor, offset, preference)
  }

  if nodes[node.index].parent is some(parent) {
    ancestors_are_on_the_way(nodes, parent, ancestor, offset, preference)
  }
}

// Where the cursor stops is within every node on its way.
proof fn way_has_one_end(
  nodes: [Node],
  end: NodeId,
  step: NodeId,
  offset: Int,
  preference: Preference,
) {
  require is_linked(nodes), every node in nodes { are_in_order(nodes, node.children) }
  require preference.empty is :skip or not has_empty_node_at(nodes, offset)
  require is_node_at(nodes, end, offset, preference),
    is_on_cursors_way(nodes, step, offset, preference)
  decreases step.index

  claim is_within(nodes, end, step)

  root_contains(nodes, end)
  if nodes[step.index].parent is some(parent) {
    way_has_one_end(nodes, end, parent, offset, preference)

    is_within_a_child(nodes, end, parent)
    prove every child in nodes[parent.index].children {
      if is_within(nodes, end, child) { child == step }
    } by {
      ancestors_are_on_the_way(nodes, end, child, offset, preference)
      only_one_choice(nodes, parent, step, child, offset, preference)
    }
  }
}
