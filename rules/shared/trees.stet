// What makes a list of nodes a tree: its links, its children's order and its paths. None of this is
// compiled.

part of spantree

// The links form one tree, in which every node lies inside its parent.
spec fn is_linked(nodes: [Node]) -> Bool { forms_a_tree(nodes) and parents_contain_children(nodes) }

spec fn forms_a_tree(nodes: [Node]) -> Bool {
  nodes.size > 0
    and nodes[0].parent is none
    and parents_hold_children(nodes)
    and children_name_parents(nodes)
}

spec fn parents_hold_children(nodes: [Node]) -> Bool {
  every at in 1..nodes.size {
    nodes[at].parent is some(parent)
      and parent.index < at
      and any child in nodes[parent.index].children { child.index == at }
  }
}

spec fn parents_contain_children(nodes: [Node]) -> Bool {
  every at in 1..nodes.size {
    nodes[at].parent is some(parent)
      and parent.index < at
      and nodes[parent.index].span.contains(nodes[at].span)
  }
}

spec fn children_name_parents(nodes: [Node]) -> Bool {
  every at, node in nodes {
    has_no_repeats(node.children) and every child in node.children {
      child.index < nodes.size and nodes[child.index].parent is some(parent) and parent.index == at
    }
  }
}

spec fn has_no_repeats(ids: [NodeId]) -> Bool {
  every j in 0..ids.size {
    every i in 0..j { ids[i] != ids[j] }
  }
}

// Empty siblings at one offset go in the order given, since nothing else tells them apart.
spec fn comes_before(a: Node, b: Node) -> Bool {
  a.span.end <= b.span.start and (a.span != b.span or a.given_index < b.given_index)
}

spec fn are_in_order(nodes: [Node], siblings: [NodeId]) -> Bool {
  (every node in siblings { node.index < nodes.size }) and every j in 0..siblings.size {
    every i in 0..j {
      comes_before(nodes[siblings[i].index], nodes[siblings[j].index])
    }
  }
}

spec fn are_in_given_order(nodes: [Node], siblings: [NodeId]) -> Bool {
  every place, node in siblings {
    node.index < nodes.size and nodes[node.index].given_index == place
  }
}

// `kept` has exactly those of the siblings that the preference lets count, in source order.
spec fn are_those_that_count(
  nodes: [Node],
  kept: [NodeId],
  siblings: [NodeId],
  empty: EmptyNodes,
) -> Bool {
  are_in_order(nodes, kept)
    and (every node in kept { siblings.has(node) and counts(nodes[node.index].span, empty) })
    and every node in siblings {
      node.index < nodes.size and if counts(nodes[node.index].span, empty) { kept.has(node) }
    }
}

// A node can only do without a list if all of its children have text.
spec fn lists_children_with_text(
  nodes: [Node],
  lists: Map<NodeId, List<NodeId>>,
  at: Size,
) -> Bool {
  if at >= nodes.size { return false }
  children = nodes[at].children
  are_those_that_count(nodes, lists.get(NodeId { index: at }) else children, children, :skip)
}

spec fn has_overlapping_siblings(nodes: [Node]) -> Bool {
  any i, a in nodes {
    any j, b in nodes {
      i != j and a.parent == b.parent and a.span.start < b.span.end and b.span.start < a.span.end
    }
  }
}

// A node's path is its parent's, and then its own place among that parent's children. Those places
// count up from 0 in the order that the children were added.
spec fn has_true_paths(nodes: [Node]) -> Bool {
  (every node in nodes {
    match node.parent {
      none => node.path.size == 0
      some(parent) => parent.index < nodes.size
        and node.given_index < nodes[parent.index].children.size
        and node.path == nodes[parent.index].path + [node.given_index]
    }
  })
    and every j in 0..nodes.size {
      every i in 0..j {
        if nodes[i].parent == nodes[j].parent { nodes[i].given_index < nodes[j].given_index }
      }
    }
}

// Two nodes never have the same path, so a path can't send its reader to the wrong one.
proof fn paths_differ(nodes: [Node], a: NodeId, b: NodeId) {
  require forms_a_tree(nodes), has_true_paths(nodes), a.index < nodes.size, b.index < nodes.size
  decreases a.index

  claim if a != b { nodes[a.index].path != nodes[b.index].path }

  if nodes[a.index].parent is some(above_a) and nodes[b.index].parent is some(above_b) {
    paths_differ(nodes, above_a, above_b)
  }
}

spec fn Tree.has(self, node: NodeId) -> Bool { node.index < @nodes.size }
