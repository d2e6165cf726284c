// Lists the nodes that fitting changed.

part of spantree

// A node whose span was changed, with the offsets that it was given, even if they ran backwards.
// The fitted tree has its path, its value and its new span.
pub data SpanChange { node: NodeId, given_start: Int, given_end: Int }

// This walks the tree and doesn't sort by path, since a deep tree's paths wouldn't fit in memory.
fn changes(nodes: [Node], given: [Offsets], spans: [Span]) -> List<SpanChange> {
  proved require forms_a_tree(nodes), has_true_paths(nodes)
  proved require every other in nodes { are_in_given_order(nodes, other.children) }
  proved require given.size == nodes.size, spans.size == nodes.size

  claim terminates
  claim reports_changes(result, nodes, given, spans)

  var report = List<SpanChange>(), next: NodeId? = root_id
  while next is some(node) {
    invariant reports_changes_before(report, nodes, given, spans, next)
    decreases nodes.count(it => not is_passed(nodes, it.path, next))

    (was, now) = (look_up(given, node), look_up(spans, node))
    if (was.start, was.end) != (now.start, now.end) {
      report.push(SpanChange { node, given_start: was.start, given_end: was.end })
    }

    next = next_by_path(nodes, node)
    prove every at, other in nodes {
      is_passed(nodes, other.path, next) == (at == node.index or is_passed(nodes, other.path, node))
    } by {
      paths_differ(nodes, NodeId { index: at }, node)
    }
  }

  report
}

// Returns a node's first child, or else the next sibling of the nearest node that has one, looking
// from the node itself up to the root.
fn next_by_path(nodes: [Node], node: NodeId) -> NodeId? {
  proved require forms_a_tree(nodes), has_true_paths(nodes)
  proved require every other in nodes { are_in_given_order(nodes, other.children) }
  proved require node.index < nodes.size

  spec path = nodes[node.index].path

  claim terminates
  claim if result is some(next) { next.index < nodes.size }
  claim every other in nodes { is_passed(nodes, other.path, result) == (other.path <= path) }

  prove every at, other in nodes {
    (other.path < path + [0]) == (other.path <= path)
      and (nodes[node.index].children.size > 0 or not goes_on_from(other.path, path))
  } by {
    goes_through_a_child(nodes, at, node)
  }

  if look_up(nodes, node).children.first() is some(child) { return child }

  var current = node
  while look_up(nodes, current).parent is some(parent) {
    // By path, `node` is the last of all the nodes within `current`.
    invariant every other in nodes {
      (other.path <= path) == is_before_or_within(other.path, nodes[current.index].path)
    }

    decreases current.index

    place = look_up(nodes, current).given_index
    spec above = nodes[parent.index]
    prove every at, other in nodes {
      (other.path <= path) == (other.path < above.path + [place + 1])
        and (place + 1 < above.children.size
          or (other.path <= path) == is_before_or_within(other.path, above.path))
    } by {
      goes_through_a_child(nodes, at, parent)
      compare_with_child(other.path, above.path, place)
    }

    if look_up(nodes, parent).children.get(place + 1) is some(sibling) { return sibling }
    current = parent
  }

  none
}
