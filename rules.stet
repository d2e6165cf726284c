// The terms that the package's claims are written in. None of this is compiled.

part of spantree

// The links form one tree, in which every node lies inside its parent.
spec fn is_linked(nodes: [Node]) -> Bool {
  nodes.size > 0
    and nodes[0].parent is none
    and parents_hold_children(nodes)
    and children_name_parents(nodes)
}

spec fn parents_hold_children(nodes: [Node]) -> Bool {
  every at in 1..nodes.size {
    nodes[at].parent is some(parent)
      and parent.index < at
      and nodes[parent.index].span.contains(nodes[at].span)
      and any child in nodes[parent.index].children { child.index == at }
  }
}

spec fn children_name_parents(nodes: [Node]) -> Bool {
  every at, node in nodes {
    has_no_repeats(node.children) and every child in node.children {
      child.index < nodes.size and nodes[child.index].parent is some(parent) and parent.index == at
    }
  }
}

spec fn has_no_repeats(ids: [NodeId]) -> Bool {
  every j in 0..ids.size {
    every i in 0..j { ids[i] != ids[j] }
  }
}

// Each sibling ends before any later one starts.
spec fn are_in_order(nodes: [Node], siblings: [NodeId]) -> Bool {
  (every node in siblings { node.index < nodes.size }) and every j in 0..siblings.size {
    every i in 0..j {
      nodes[siblings[i].index].span.end <= nodes[siblings[j].index].span.start
    }
  }
}

spec fn has_overlapping_siblings(nodes: [Node]) -> Bool {
  any i, a in nodes {
    any j, b in nodes {
      i != j and a.parent == b.parent and a.span.start < b.span.end and b.span.start < a.span.end
    }
  }
}

spec fn has_same_shape(a: [Node], b: [Node]) -> Bool {
  a.size == b.size
    and every at, node in a { node.span == b[at].span and node.parent == b[at].parent }
}
