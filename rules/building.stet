// The terms of the claims on building. None of this is compiled.

part of spantree

// The child is a new leaf that comes after its parent's other children, and nothing else changed.
spec fn adds_a_child<T: Owned>(
  now: Draft<T>,
  was: Draft<T>,
  parent: NodeId,
  child: NodeId,
  value: T,
  span: Span,
) -> Bool {
  count = was.nodes.size
  if parent.index >= count or child.index != count or now.nodes.size != count + 1 { return false }

  (added, above) = (now.nodes[child.index], was.nodes[parent.index])
  added.span == span
    and added.parent == parent
    and added.path == above.path + [above.children.size]
    and added.children.size == 0
    and now.nodes[parent.index].children == above.children + [child]
    and identical(now.values, was.values + [value])
    and has_same_shape(now.nodes[..child.index], was.nodes)
    and every at, node in was.nodes {
      at == parent.index or now.nodes[at].children == node.children
    }
}

// The error says what's wrong with a new child of `parent`, and has the path that it would have
// had.
spec fn reports_bad_child(error: NestingError, parent: Node, start: Int, end: Int) -> Bool {
  path = parent.path + [parent.children.size]
  match error {
    :backwards(node) => start > end and node.path == path and (node.start, node.end) == (start, end)
    :outside_parent(node, above) => start <= end
      and (start < parent.span.start or parent.span.end < end)
      and node.path == path
      and (node.start, node.end) == (start, end)
      and names(above, parent)
    :overlapping_siblings(_, _) => false
  }
}
