// The terms that compare a tree with the caller's own, for Tree.of and Tree.fit. None of this is
// compiled.

part of spantree

// Follows a path in the caller's own tree.
spec fn follow<Source>(root: Source, children_of: fn(Source) -> [Source], path: [Int]) -> Source? {
  decreases path.size

  step = path.last() else return root
  children_of(try follow(root, children_of, path[..path.size - 1])).get(step)
}

// For each node, these are the value and the offsets of the caller's node at its path.
spec fn are_copied<T, Source>(
  nodes: [Node],
  values: [T],
  given: [Offsets],
  root: Source,
  span_of: fn(Source) -> (Int, Int),
  children_of: fn(Source) -> [Source],
  value_of: fn(Source) -> T,
) -> Bool {
  values.size == nodes.size and given.size == nodes.size and every at, node in nodes {
    follow(root, children_of, node.path) is some(source)
      and span_of(source) == (given[at].start, given[at].end)
      and identical(value_of(source), values[at])
  }
}

spec fn offsets_of(nodes: [Node]) -> [Offsets] {
  nodes.map(node => Offsets { start: node.span.start, end: node.span.end })
}

spec fn has_all_children<Source>(
  node: Node,
  root: Source,
  children_of: fn(Source) -> [Source],
) -> Bool {
  follow(root, children_of, node.path) is some(source)
    and children_of(source).size == node.children.size
}

// The offender's path leads to a node of the caller's that has those offsets.
spec fn is_real<Source>(
  offender: Offender,
  root: Source,
  span_of: fn(Source) -> (Int, Int),
  children_of: fn(Source) -> [Source],
) -> Bool {
  follow(root, children_of, offender.path) is some(source)
    and span_of(source) == (offender.start, offender.end)
}

spec fn is_true_fault<Source>(
  error: NestingError,
  root: Source,
  span_of: fn(Source) -> (Int, Int),
  children_of: fn(Source) -> [Source],
) -> Bool {
  match error {
    :backwards(node) => is_real(node, root, span_of, children_of) and node.start > node.end
    :outside_parent(child, parent) => is_real(child, root, span_of, children_of)
      and is_real(parent, root, span_of, children_of)
      and child.path.size == parent.path.size + 1
      and parent.path.is_prefix_of(child.path)
      and (child.start < parent.start or parent.end < child.end)
    :overlapping_siblings(first, second) => is_real(first, root, span_of, children_of)
      and is_real(second, root, span_of, children_of)
      and are_paths_of_siblings(first.path, second.path)
      and first.start <= second.start < first.end
      and first.start < second.end
  }
}

// The rest is for the proof of the walk.

// These are the caller's children of the node, and `done` of them have been added to it.
spec fn is_being_read<Source>(
  node: NodeId,
  children: [Source],
  done: Int,
  nodes: [Node],
  root: Source,
  children_of: fn(Source) -> [Source],
) -> Bool {
  node.index < nodes.size
    and nodes[node.index].children.size == done
    and follow(root, children_of, nodes[node.index].path) is some(source)
    and identical(children_of(source), children)
}

spec fn are_waiting<Source>(
  pending: [(NodeId, [Source])],
  nodes: [Node],
  root: Source,
  children_of: fn(Source) -> [Source],
) -> Bool {
  every j, (node, children) in pending {
    is_being_read(node, children, 0, nodes, root, children_of)
      and every i in 0..j { pending[i].0 != node }
  }
}

spec fn none_forgotten<Source>(
  pending: [(NodeId, [Source])],
  nodes: [Node],
  root: Source,
  children_of: fn(Source) -> [Source],
  current: NodeId?,
) -> Bool {
  every at, node in nodes {
    has_all_children(node, root, children_of)
      or current?.index == at
      or any entry in pending { entry.0.index == at }
  }
}
