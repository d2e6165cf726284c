// The terms that the package's claims are written in. Those that belong to one call are in rules/.
// None of this is compiled.

part of spantree

// The links form one tree, in which every node lies inside its parent.
spec fn is_linked(nodes: [Node]) -> Bool { forms_a_tree(nodes) and parents_contain_children(nodes) }

spec fn forms_a_tree(nodes: [Node]) -> Bool {
  nodes.size > 0
    and nodes[0].parent is none
    and parents_hold_children(nodes)
    and children_name_parents(nodes)
}

spec fn parents_hold_children(nodes: [Node]) -> Bool {
  every at in 1..nodes.size {
    nodes[at].parent is some(parent)
      and parent.index < at
      and any child in nodes[parent.index].children { child.index == at }
  }
}

spec fn parents_contain_children(nodes: [Node]) -> Bool {
  every at in 1..nodes.size {
    nodes[at].parent is some(parent)
      and parent.index < at
      and nodes[parent.index].span.contains(nodes[at].span)
  }
}

spec fn children_name_parents(nodes: [Node]) -> Bool {
  every at, node in nodes {
    has_no_repeats(node.children) and every child in node.children {
      child.index < nodes.size and nodes[child.index].parent is some(parent) and parent.index == at
    }
  }
}

spec fn has_no_repeats(ids: [NodeId]) -> Bool {
  every j in 0..ids.size {
    every i in 0..j { ids[i] != ids[j] }
  }
}

// Empty siblings at one offset go in the order given, since nothing else tells them apart.
spec fn comes_before(a: Node, b: Node) -> Bool {
  a.span.end <= b.span.start and (a.span != b.span or a.given_index < b.given_index)
}

spec fn are_in_order(nodes: [Node], siblings: [NodeId]) -> Bool {
  (every node in siblings { node.index < nodes.size }) and every j in 0..siblings.size {
    every i in 0..j {
      comes_before(nodes[siblings[i].index], nodes[siblings[j].index])
    }
  }
}

spec fn are_in_given_order(nodes: [Node], siblings: [NodeId]) -> Bool {
  every place, node in siblings {
    node.index < nodes.size and nodes[node.index].given_index == place
  }
}

// `kept` has exactly those of the siblings that the preference lets count, in source order.
spec fn are_those_that_count(
  nodes: [Node],
  kept: [NodeId],
  siblings: [NodeId],
  empty: EmptyNodes,
) -> Bool {
  are_in_order(nodes, kept)
    and (every node in kept { siblings.has(node) and counts(nodes[node.index].span, empty) })
    and every node in siblings {
      node.index < nodes.size and if counts(nodes[node.index].span, empty) { kept.has(node) }
    }
}

// A node can only do without a list if all of its children have text.
spec fn lists_children_with_text(
  nodes: [Node],
  lists: Map<NodeId, List<NodeId>>,
  at: Size,
) -> Bool {
  if at >= nodes.size { return false }
  children = nodes[at].children
  are_those_that_count(nodes, lists.get(NodeId { index: at }) else children, children, :skip)
}

proof fn text_is_kept(nodes: [Node], siblings: [Sibling]) {
  // The package is proved without this limit, but a program that imports it needs it.
  require siblings.size <= Size.max_items()
  require are_in_order(nodes, siblings.map(it => it.id))
  require every it in siblings {
    it.id.index < nodes.size and it.span == nodes[it.id.index].span
  }

  claim if those_with_text(siblings) returns kept {
    are_those_that_count(nodes, kept, siblings.map(it => it.id), :skip)
  }
}

spec fn has_overlapping_siblings(nodes: [Node]) -> Bool {
  any i, a in nodes {
    any j, b in nodes {
      i != j and a.parent == b.parent and a.span.start < b.span.end and b.span.start < a.span.end
    }
  }
}

spec fn has_same_shape(a: [Node], b: [Node]) -> Bool {
  a.size == b.size and every at, node in a {
    node.span == b[at].span
      and node.parent == b[at].parent
      and node.given_index == b[at].given_index
      and node.path == b[at].path
  }
}

// A node's path is its parent's, and then its own place among that parent's children. Those places
// count up from 0 in the order that the children were added.
spec fn has_true_paths(nodes: [Node]) -> Bool {
  (every node in nodes {
    match node.parent {
      none => node.path.size == 0
      some(parent) => parent.index < nodes.size
        and node.given_index < nodes[parent.index].children.size
        and node.path == nodes[parent.index].path + [node.given_index]
    }
  })
    and every j in 0..nodes.size {
      every i in 0..j {
        if nodes[i].parent == nodes[j].parent { nodes[i].given_index < nodes[j].given_index }
      }
    }
}

spec fn names(offender: Offender, node: Node) -> Bool {
  offender.path == node.path and offender.start == node.span.start and offender.end == node.span.end
}

// The error has the paths and offsets of two siblings that overlap, the earlier one first.
spec fn reports_overlap(nodes: [Node], error: NestingError) -> Bool {
  :overlapping_siblings(first, second) = error else return false
  first.start <= second.start < first.end and first.start < second.end and any i, a in nodes {
    any j, b in nodes {
      i != j and a.parent == b.parent and names(first, a) and names(second, b)
    }
  }
}

spec fn are_paths_of_siblings(a: [Int], b: [Int]) -> Bool {
  last = a.size - 1
  last >= 0 and b.size == a.size and a[..last] == b[..last] and a[last] != b[last]
}

// Two nodes never have the same path, so a path can't send its reader to the wrong one.
proof fn paths_differ(nodes: [Node], a: NodeId, b: NodeId) {
  require forms_a_tree(nodes), has_true_paths(nodes), a.index < nodes.size, b.index < nodes.size
  decreases a.index

  claim if a != b { nodes[a.index].path != nodes[b.index].path }

  if nodes[a.index].parent is some(above_a) and nodes[b.index].parent is some(above_b) {
    paths_differ(nodes, above_a, above_b)
  }
}

spec fn Tree.has(self, node: NodeId) -> Bool { node.index < @nodes.size }

// Whether `node` is `ancestor` or one of its descendants.
spec fn is_within(nodes: [Node], node: NodeId, ancestor: NodeId) -> Bool {
  decreases node.index

  node == ancestor
    or (node.index < nodes.size
      and nodes[node.index].parent is some(parent)
      and parent.index < node.index
      and is_within(nodes, parent, ancestor))
}

// The offset at which the character that a cursor points at starts.
spec fn pointed_at(offset: Int, side: Side) -> Int {
  if side is :left { offset - 1 } else { offset }
}

spec fn is_around(nodes: [Node], node: NodeId, start: Int, end: Int) -> Bool {
  node.index < nodes.size
    and nodes[node.index].span.start <= start
    and end <= nodes[node.index].span.end
}

// Whether the way from the root to `node` passed by no child that contains start..end.
spec fn missed_no_turn(nodes: [Node], node: NodeId, start: Int, end: Int) -> Bool {
  every other: NodeId {
    if is_around(nodes, other, start, end)
        and nodes[other.index].parent is some(parent)
        and parent != node
        and is_within(nodes, node, parent) {
      is_within(nodes, node, other)
    }
  }
}

// A search that missed no turn, and can go no further, is within every node around start..end.
proof fn ends_deepest(nodes: [Node], node: NodeId, other: NodeId, start: Int, end: Int) {
  require is_linked(nodes), node.index < nodes.size, is_within(nodes, node, root_id)
  require missed_no_turn(nodes, node, start, end)
  require every child in nodes[node.index].children { not is_around(nodes, child, start, end) }
  decreases other.index

  claim if is_around(nodes, other, start, end) { is_within(nodes, node, other) }

  if other.index < nodes.size and nodes[other.index].parent is some(parent) {
    ends_deepest(nodes, node, parent, start, end)
  }
}

spec fn share_text(a: Span, b: Span) -> Bool { max(a.start, b.start) < min(a.end, b.end) }

// The nodes have one parent and are in order, and the span begins and ends exactly where they do.
spec fn are_whole_siblings(nodes: [Node], run: Siblings) -> Bool {
  first = run.nodes.first() else return false
  last = run.nodes[run.nodes.size - 1]
  are_in_order(nodes, run.nodes)
    and run.span.start == nodes[first.index].span.start
    and run.span.end == nodes[last.index].span.end
    and every node in run.nodes { nodes[node.index].parent == nodes[first.index].parent }
}

proof fn root_contains(nodes: [Node], node: NodeId) {
  require is_linked(nodes), node.index < nodes.size
  decreases node.index

  claim nodes[0].span.contains(nodes[node.index].span), is_within(nodes, node, root_id)

  if nodes[node.index].parent is some(parent) { root_contains(nodes, parent) }
}
