// Which nodes lie below which, and what that says of their spans. None of this is compiled.

part of spantree

// Whether `node` is `ancestor` or one of its descendants.
spec fn is_within(nodes: [Node], node: NodeId, ancestor: NodeId) -> Bool {
  decreases node.index

  node == ancestor
    or (node.index < nodes.size
      and nodes[node.index].parent is some(parent)
      and parent.index < node.index
      and is_within(nodes, parent, ancestor))
}

proof fn within_chains(nodes: [Node], a: NodeId, b: NodeId, c: NodeId) {
  decreases a.index

  claim if is_within(nodes, a, b) and is_within(nodes, b, c) { is_within(nodes, a, c) }

  if a.index < nodes.size and nodes[a.index].parent is some(parent) and parent.index < a.index {
    within_chains(nodes, parent, b, c)
  }
}

proof fn ancestors_come_first(nodes: [Node], node: NodeId, ancestor: NodeId) {
  decreases node.index

  claim if is_within(nodes, node, ancestor) { ancestor.index <= node.index }

  if node.index < nodes.size
      and nodes[node.index].parent is some(parent)
      and parent.index < node.index {
    ancestors_come_first(nodes, parent, ancestor)
  }
}

proof fn ancestors_are_in_line(nodes: [Node], node: NodeId, a: NodeId, b: NodeId) {
  require is_within(nodes, node, a), is_within(nodes, node, b)
  decreases node.index

  claim is_within(nodes, a, b) or is_within(nodes, b, a)

  if node != a and node != b and nodes[node.index].parent is some(parent) {
    ancestors_are_in_line(nodes, parent, a, b)
  }
}

proof fn is_within_a_child(nodes: [Node], node: NodeId, ancestor: NodeId) {
  require is_linked(nodes), node.index < nodes.size, ancestor.index < nodes.size
  decreases node.index

  claim if node != ancestor and is_within(nodes, node, ancestor) {
    any child in nodes[ancestor.index].children {
      is_within(nodes, node, child) and nodes[child.index].span.contains(nodes[node.index].span)
    }
  }

  if nodes[node.index].parent is some(parent) { is_within_a_child(nodes, parent, ancestor) }
}

// A node can't be within both of two siblings.
proof fn siblings_share_nothing(nodes: [Node], node: NodeId, a: NodeId, b: NodeId) {
  require is_linked(nodes), a.index < nodes.size, b.index < nodes.size
  require a != b, nodes[a.index].parent == nodes[b.index].parent
  decreases node.index

  claim not (is_within(nodes, node, a) and is_within(nodes, node, b))

  if node.index < nodes.size and nodes[node.index].parent is some(parent) {
    siblings_share_nothing(nodes, parent, a, b)
    ancestors_come_first(nodes, parent, a)
    ancestors_come_first(nodes, parent, b)
  }
}

proof fn ancestor_contains(nodes: [Node], node: NodeId, ancestor: NodeId) {
  require is_linked(nodes), node.index < nodes.size, is_within(nodes, node, ancestor)
  decreases node.index

  claim ancestor.index < nodes.size and nodes[ancestor.index].span.contains(nodes[node.index].span)

  if node != ancestor and nodes[node.index].parent is some(parent) {
    ancestor_contains(nodes, parent, ancestor)
  }
}

proof fn root_contains(nodes: [Node], node: NodeId) {
  require is_linked(nodes), node.index < nodes.size
  decreases node.index

  claim nodes[0].span.contains(nodes[node.index].span), is_within(nodes, node, root_id)

  if nodes[node.index].parent is some(parent) { root_contains(nodes, parent) }
}

proof fn root_contains_all(nodes: [Node]) {
  require is_linked(nodes)

  claim every node: NodeId {
    if node.index < nodes.size {
      nodes[0].span.contains(nodes[node.index].span) and is_within(nodes, node, root_id)
    }
  } by {
    root_contains(nodes, node)
  }
}

// Of two nodes that share text, one is within the other.
proof fn sharing_nodes_nest(nodes: [Node], a: NodeId, b: NodeId) {
  require is_linked(nodes), every node in nodes { are_in_order(nodes, node.children) }
  require a.index < nodes.size,
    b.index < nodes.size,
    share_text(nodes[a.index].span, nodes[b.index].span)
  decreases a.index

  claim is_within(nodes, a, b) or is_within(nodes, b, a)

  root_contains(nodes, b)
  if nodes[a.index].parent is some(parent) {
    sharing_nodes_nest(nodes, parent, b)
    is_within_a_child(nodes, b, parent)
  }
}
