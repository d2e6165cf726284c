// Lists the nodes that fitting changed.

part of spantree

// A node whose span was changed, with the offsets that it was given, even if they ran backwards.
// The fitted tree has its path, its value and its new span.
pub data SpanChange { node: NodeId, given_start: Int, given_end: Int }

// This walks the tree and doesn't sort by path, since a deep tree's paths wouldn't fit in memory.
fn changes(nodes: [Node], given: [Offsets], spans: [Span]) -> List<SpanChange> {
  var report = List<SpanChange>(), next: NodeId? = NodeId { index: 0 }
  while next is some(node) {
    (was, now) = (look_up(given, node), look_up(spans, node))
    if (was.start, was.end) != (now.start, now.end) {
      report.push(SpanChange { node, given_start: was.start, given_end: was.end })
    }

    next = next_by_path(nodes, node)
  }

  report
}

// Returns a node's first child, or else the next sibling of the nearest node that has one, looking
// from the node itself up to the root. Children have to be in the order given.
fn next_by_path(nodes: [Node], node: NodeId) -> NodeId? {
  if look_up(nodes, node).children.first() is some(child) { return child }

  var current = node
  while look_up(nodes, current).parent is some(parent) {
    place = look_up(nodes, current).given_index
    if look_up(nodes, parent).children.get(place + 1) is some(sibling) { return sibling }
    current = parent
  }

  none
}
