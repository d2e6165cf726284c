// The terms of the claims on building. None of this is compiled.

part of spantree

// The child is a new leaf that comes after its parent's other children, and nothing else changed.
spec fn adds_a_child<T: Owned>(
  now: Draft<T>,
  was: Draft<T>,
  parent: NodeId,
  child: NodeId,
  value: T,
  span: Span,
) -> Bool {
  count = was.nodes.size
  if parent.index >= count or child.index != count or now.nodes.size != count + 1 { return false }

  (added, above) = (now.nodes[child.index], was.nodes[parent.index])
  added.span == span
    and added.parent == parent
    and added.path == above.path + [above.children.size]
    and added.children.size == 0
    and now.nodes[parent.index].children == above.children + [child]
    and identical(now.values, was.values + [value])
    and has_same_shape(now.nodes[..child.index], was.nodes)
    and every at, node in was.nodes {
      at == parent.index or now.nodes[at].children == node.children
    }
}
