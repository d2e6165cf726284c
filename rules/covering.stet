// Which nodes a range covers at any depth, and why the search finds them. None of this is compiled.

part of spantree

// The whole rule for listing a node, for a range that isn't outside the tree.
spec fn is_largest_inside(nodes: [Node], node: NodeId, range: Span, empty: EmptyNodes) -> Bool {
  is_inside(nodes, node, range)
    and not has_parent_inside(nodes, node, range)
    and (counts(nodes[node.index].span, empty) or nodes[node.index].parent is none)
}

spec fn has_parent_inside(nodes: [Node], node: NodeId, range: Span) -> Bool {
  node.index < nodes.size
    and nodes[node.index].parent is some(parent)
    and is_inside(nodes, parent, range)
}

spec fn are_left_to_right(nodes: [Node], listed: [NodeId]) -> Bool {
  every j in 0..listed.size {
    every i in 0..j { is_further(nodes, listed[i], listed[j], :left) }
  }
}

// The first ends by the time that the second starts, and neither is the other or lies below it.
spec fn are_apart(nodes: [Node], first: NodeId, second: NodeId) -> Bool {
  first.index < nodes.size
    and second.index < nodes.size
    and nodes[first.index].span.end <= nodes[second.index].span.start
    and not is_within(nodes, first, second)
    and not is_within(nodes, second, first)
}

// The rest is for the proof of Tree.largest_covered_by.

spec fn are_all_left_of(nodes: [Node], found: [NodeId], pending: [NodeId]) -> Bool {
  every a in found {
    every b in pending { is_further(nodes, a, b, :left) }
  }
}

spec fn leaves_none_out(
  nodes: [Node],
  found: [NodeId],
  pending: [NodeId],
  range: Span,
  empty: EmptyNodes,
) -> Bool {
  every node: NodeId {
    if is_largest_inside(nodes, node, range, empty) {
      found.has(node) or any above in pending { is_within(nodes, node, above) }
    }
  }
}

// A node that's to be listed is below `top` only if the range cuts or touches `top`, and then it's
// within a child that the range touches.
proof fn where_largest_lie(nodes: [Node], top: NodeId, range: Span, empty: EmptyNodes) {
  require is_linked(nodes), top.index < nodes.size

  claim every node: NodeId {
    if node != top
        and is_largest_inside(nodes, node, range, empty)
        and is_within(nodes, node, top) {
      not is_inside(nodes, top, range)
        and nodes[top.index].span.touches(range)
        and (empty is :include or share_text(nodes[top.index].span, range))
        and any child in nodes[top.index].children {
          is_within(nodes, node, child) and nodes[child.index].span.touches(range)
        }
    }
  } by {
    is_within_a_child(nodes, node, top)
    if nodes[node.index].parent is some(parent) { ancestor_contains(nodes, parent, top) }
  }
}

// The children of the stack's top take its place, between the found nodes and the rest.
proof fn children_keep_the_order(
  nodes: [Node],
  found: [NodeId],
  rest: [NodeId],
  top: NodeId,
  children: [NodeId],
) {
  require is_linked(nodes), are_in_order(nodes, children)
  require every child in children { nodes[child.index].parent == top }
  require is_stacked(nodes, rest + [top], :left), are_all_left_of(nodes, found, rest + [top])

  claim is_stacked(nodes, rest + children.reversed(), :left)
  claim are_all_left_of(nodes, found, rest + children.reversed())

  // A child is on the same side of those nodes as its parent is.
  prove are_all_left_of(nodes, found, children), are_all_left_of(nodes, children, rest)
}

// Of the children that could take its place, only those that count and touch the range are needed.
proof fn children_leave_none_out(
  nodes: [Node],
  found: [NodeId],
  rest: [NodeId],
  top: NodeId,
  children: [NodeId],
  range: Span,
  empty: EmptyNodes,
) {
  require is_linked(nodes), top.index < nodes.size, not is_inside(nodes, top, range)
  require leaves_none_out(nodes, found, rest + [top], range, empty)
  require every child in nodes[top.index].children {
    span = nodes[child.index].span
    if counts(span, empty) and span.touches(range) { children.has(child) }
  }

  claim leaves_none_out(nodes, found, rest + children.reversed(), range, empty)

  where_largest_lie(nodes, top, range, empty)

  // A child contains the nodes within it, so it counts and touches the range if one of them does.
  prove every node: NodeId, child: NodeId {
    if is_largest_inside(nodes, node, range, empty)
        and nodes[top.index].children.has(child)
        and is_within(nodes, node, child) {
      children.has(child)
    }
  } by {
    ancestor_contains(nodes, node, child)
  }
}

proof fn further_is_apart(nodes: [Node], first: NodeId, second: NodeId) {
  require is_linked(nodes), first.index < nodes.size, second.index < nodes.size
  require is_further(nodes, first, second, :left)

  claim are_apart(nodes, first, second)

  prove every a: NodeId, b: NodeId {
    if is_within(nodes, first, a)
        and is_within(nodes, second, b)
        and is_further_sibling(nodes, a, b, :left) {
      are_apart(nodes, first, second)
    }
  } by {
    ancestor_contains(nodes, first, a)
    ancestor_contains(nodes, second, b)
    within_chains(nodes, second, first, a)
    siblings_share_nothing(nodes, first, a, b)
  }
}

proof fn is_within_a_largest(nodes: [Node], node: NodeId, range: Span, empty: EmptyNodes) {
  require is_linked(nodes), is_inside(nodes, node, range), counts(nodes[node.index].span, empty)
  decreases node.index

  claim any largest: NodeId {
    is_largest_inside(nodes, largest, range, empty) and is_within(nodes, node, largest)
  }

  if nodes[node.index].parent is some(parent) and is_inside(nodes, parent, range) {
    is_within_a_largest(nodes, parent, range, empty)
  }
}
