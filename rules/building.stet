// The terms of the claims on building. None of this is compiled.

part of spantree

// The child is a new leaf that comes after its parent's other children, and nothing else changed.
spec fn adds_a_child<T: Owned>(
  now: Draft<T>,
  was: Draft<T>,
  parent: NodeId,
  child: NodeId,
  value: T,
  span: Span,
) -> Bool {
  count = was.nodes.size
  if parent.index >= count or child.index != count or now.nodes.size != count + 1 { return false }

  (added, above) = (now.nodes[child.index], was.nodes[parent.index])
  added.span == span
    and added.parent == parent
    and added.path == above.path + [above.children.size]
    and added.children.size == 0
    and now.nodes[parent.index].children == above.children + [child]
    and identical(now.values, was.values + [value])
    and has_same_shape(now.nodes[..child.index], was.nodes)
    and every at, node in was.nodes {
      at == parent.index or now.nodes[at].children == node.children
    }
}

spec fn has_same_shape(a: [Node], b: [Node]) -> Bool {
  a.size == b.size and every at, node in a {
    node.span == b[at].span
      and node.parent == b[at].parent
      and node.given_index == b[at].given_index
      and node.path == b[at].path
  }
}

spec fn names(offender: Offender, node: Node) -> Bool {
  offender.path == node.path and offender.start == node.span.start and offender.end == node.span.end
}

// The error says what's wrong with a new child of `parent`, and has the path that it would have
// had.
spec fn reports_bad_child(error: NestingError, parent: Node, start: Int, end: Int) -> Bool {
  path = parent.path + [parent.children.size]
  match error {
    :backwards(node) => start > end and node.path == path and (node.start, node.end) == (start, end)
    :outside_parent(node, above) => start <= end
      and (start < parent.span.start or parent.span.end < end)
      and node.path == path
      and (node.start, node.end) == (start, end)
      and names(above, parent)
    :overlapping_siblings(_, _) => false
  }
}

// The error has the paths and offsets of two siblings that overlap, the earlier one first.
spec fn reports_overlap(nodes: [Node], error: NestingError) -> Bool {
  :overlapping_siblings(first, second) = error else return false
  first.start <= second.start < first.end and first.start < second.end and any i, a in nodes {
    any j, b in nodes {
      i != j and a.parent == b.parent and names(first, a) and names(second, b)
    }
  }
}

spec fn are_paths_of_siblings(a: [Int], b: [Int]) -> Bool {
  last = a.size - 1
  last >= 0 and b.size == a.size and a[..last] == b[..last] and a[last] != b[last]
}

proof fn drops_just_the_empty(nodes: [Node], siblings: [PlacedNode]) {
  // The package is proved without this limit, but a program that imports it needs it.
  require siblings.size <= Size.max_items()
  require are_in_order(nodes, siblings.map(it => it.id))
  require every it in siblings {
    it.id.index < nodes.size and it.span == nodes[it.id.index].span
  }

  claim if those_with_text(siblings) returns kept {
    are_those_that_count(nodes, kept, siblings.map(it => it.id), :skip)
  }
}
