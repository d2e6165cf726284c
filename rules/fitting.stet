// The terms of the claims on fitting. None of this is compiled.

part of spantree

// Until it's fitted, each node has the span that it was given, or an empty one if that ran
// backwards.
spec fn are_made_forwards(nodes: [Node], given: [Offsets]) -> Bool {
  given.size == nodes.size
    and every at, node in nodes { node.span == forwards(given[at].start, given[at].end) }
}

// The two lists have the same nodes in the same places, whatever their spans.
spec fn has_same_links(a: [Node], b: [Node]) -> Bool {
  a.size == b.size and every at, node in a {
    node.parent == b[at].parent
      and node.given_index == b[at].given_index
      and node.path == b[at].path
      and node.children.size == b[at].children.size
  }
}

spec fn is_unchanged(span: Span, given: Offsets) -> Bool {
  span.start == given.start and span.end == given.end
}

spec fn keeps_text(span: Span, given: Offsets) -> Bool {
  span.start <= given.start and given.end <= span.end
}

// As it was given, the node runs forwards, is inside its parent, and overlaps no sibling that has
// text. An empty or backwards sibling doesn't count against it.
spec fn is_well_placed(nodes: [Node], given: [Offsets], at: Int) -> Bool {
  given.size == nodes.size
    and 0 <= at < nodes.size
    and given[at].start <= given[at].end
    and (if nodes[at].parent is some(parent) {
      parent.index < at
        and given[parent.index].start <= given[at].start
        and given[at].end <= given[parent.index].end
    })
    and every i, other in given {
      if i != at and nodes[i].parent == nodes[at].parent and other.start < other.end {
        other.end <= given[at].start or given[at].end <= other.start
      }
    }
}

// The node and all of its ancestors are well placed.
spec fn is_sound(nodes: [Node], given: [Offsets], at: Size) -> Bool {
  decreases at

  is_well_placed(nodes, given, at)
    and if nodes[at].parent is some(parent) { is_sound(nodes, given, parent.index) }
}

spec fn sound_nodes_keep_text(nodes: [Node], given: [Offsets]) -> Bool {
  given.size == nodes.size and every at, node in nodes {
    if is_sound(nodes, given, at) { keeps_text(node.span, given[at]) }
  }
}

spec fn is_unchanged_if_it_nested(nodes: [Node], given: [Offsets]) -> Bool {
  given.size == nodes.size
    and if every at in 0..nodes.size { is_well_placed(nodes, given, at) } {
      every at, node in nodes { is_unchanged(node.span, given[at]) }
    }
}

// The rest is for the proofs of fitting's steps.

spec fn has_parent_before(node: Node, limit: Int) -> Bool {
  node.parent is some(parent) and parent.index < limit
}

// With these spans, the children of the first `done` nodes nest.
spec fn nest_below(nodes: [Node], spans: [Span], done: Int) -> Bool {
  spans.size == nodes.size
    and done <= nodes.size
    and (every at, node in nodes {
      if node.parent is some(parent) and parent.index < done {
        spans[parent.index].contains(spans[at])
      }
    })
    and every i, a in nodes {
      every j, b in nodes {
        if i != j and a.parent == b.parent and has_parent_before(a, done) {
          not spans[i].overlaps(spans[j])
        }
      }
    }
}

spec fn are_in_a_row(siblings: [PlacedNode]) -> Bool {
  every j in 0..siblings.size {
    every i in 0..j { siblings[i].span.end <= siblings[j].span.start }
  }
}

spec fn stay_in_room(siblings: [PlacedNode], room: Span) -> Bool {
  every sibling in siblings { room.contains(sibling.span) }
}

spec fn lists_each_once(siblings: [PlacedNode], ids: [NodeId]) -> Bool {
  (every sibling in siblings { ids.has(sibling.id) })
    and (every id in ids {
      any sibling in siblings { sibling.id == id }
    })
    and every j in 0..siblings.size {
      every i in 0..j { siblings[i].id != siblings[j].id }
    }
}

spec fn has_same_ids(a: [PlacedNode], b: [PlacedNode]) -> Bool {
  a.size == b.size and every at in 0..a.size { a[at].id == b[at].id }
}

// The node is inside the room, and overlaps none of the siblings that have text.
spec fn has_room(nodes: [Node], node: NodeId, siblings: [NodeId], room: Span) -> Bool {
  node.index < nodes.size and room.contains(nodes[node.index].span) and every other in siblings {
    other == node
      or (other.index < nodes.size
        and (nodes[other.index].span.is_empty()
          or not nodes[other.index].span.overlaps(nodes[node.index].span)))
  }
}

// Of the children of the first `done` nodes, those that have room lose nothing.
spec fn keep_text_below(nodes: [Node], spans: [Span], done: Int) -> Bool {
  spans.size == nodes.size and done <= nodes.size and every at in 0..done {
    every child in nodes[at].children {
      if has_room(nodes, child, nodes[at].children, spans[at]) {
        spans[child.index].contains(nodes[child.index].span)
      }
    }
  }
}

spec fn has_nothing_to_reach(span: Span, reach: Span?) -> Bool {
  if reach is some(wanted) { span.contains(wanted) }
}

proof fn sound_node_keeps_text(
  nodes: [Node],
  fitted: [Node],
  given: [Offsets],
  spans: [Span],
  at: Size,
) {
  require forms_a_tree(nodes), are_made_forwards(nodes, given), has_same_links(fitted, nodes)
  require keep_text_below(nodes, spans, nodes.size), spans[0].contains(nodes[0].span)
  require at < nodes.size
  decreases at

  claim if is_sound(fitted, given, at) { keeps_text(spans[at], given[at]) }

  if is_sound(fitted, given, at) and nodes[at].parent is some(parent) {
    sound_node_keeps_text(nodes, fitted, given, spans, parent.index)

    // Its parent lost no text, so the node is still inside it.
    prove has_room(nodes, NodeId { index: at }, nodes[parent.index].children, spans[parent.index])
  }
}
