// What the preferences choose in a gap, and so where a cursor ends up. None of this is compiled.

part of spantree

spec fn is_before(span: Span, range: Span) -> Bool { span.end <= range.start }

spec fn is_after(span: Span, range: Span) -> Bool { range.end <= span.start }

spec fn distance(span: Span, range: Span) -> Int {
  max(range.start - span.end, span.start - range.end)
}

// Each child that counts is on one side of the range.
spec fn is_in_gap(nodes: [Node], parent: NodeId, range: Span, empty: EmptyNodes) -> Bool {
  parent.index < nodes.size and every child in nodes[parent.index].children {
    child.index < nodes.size
      and if counts(nodes[child.index].span, empty) {
        is_before(nodes[child.index].span, range) != is_after(nodes[child.index].span, range)
      }
  }
}

spec fn is_candidate(span: Span, range: Span, preference: Preference) -> Bool {
  counts(span, preference.empty) and match preference.gap {
    :parent => false
    :touching => distance(span, range) == 0
    :previous => is_before(span, range)
    :next => is_after(span, range)
    :nearest => true
  }
}

// On one side of a range, the sibling that's next to it is closer. On opposite sides it's the one
// at less distance, and the boundary preference settles a tie.
spec fn is_closer(a: Node, b: Node, range: Span, side: Side) -> Bool {
  if is_before(a.span, range) and is_before(b.span, range) { return comes_before(b, a) }
  if is_after(a.span, range) and is_after(b.span, range) { return comes_before(a, b) }
  if distance(a.span, range) != distance(b.span, range) {
    return distance(a.span, range) < distance(b.span, range)
  }

  is_before(a.span, range) == (side is :left)
}

// The choice is the closest candidate among the children, and is none only if there's no candidate.
spec fn is_gap_choice(
  nodes: [Node],
  parent: NodeId,
  range: Span,
  preference: Preference,
  choice: NodeId?,
) -> Bool {
  if parent.index >= nodes.size { return false }
  children = nodes[parent.index].children
  chosen = choice else return every child in children {
    child.index < nodes.size and not is_candidate(nodes[child.index].span, range, preference)
  }

  chosen.index < nodes.size
    and children.has(chosen)
    and is_candidate(nodes[chosen.index].span, range, preference)
    and every other in children {
      other.index < nodes.size
        and if other != chosen and is_candidate(nodes[other.index].span, range, preference) {
          is_closer(nodes[chosen.index], nodes[other.index], range, preference.boundary)
        }
    }
}

// A cursor goes to the child that has its character, or if none has, to the choice in that gap.
spec fn is_cursor_choice(
  nodes: [Node],
  parent: NodeId,
  offset: Int,
  preference: Preference,
  choice: NodeId?,
) -> Bool {
  // Every real offset passes this test. But a proof's Int has no limit, where Span.at's has one,
  // and the prover doesn't infer that in every program that imports the package.
  if offset < Int.min_value() or offset > Int.max_value() { return false }
  if parent.index >= nodes.size { return false }
  character = pointed_at(offset, preference.boundary)
  children = nodes[parent.index].children
  if any child in children { is_around(nodes, child, character, character + 1) } {
    choice is some(chosen)
      and children.has(chosen)
      and is_around(nodes, chosen, character, character + 1)
  } else {
    is_gap_choice(nodes, parent, Span.at(offset), preference, choice)
  }
}

// Each step from the root down to the node is the cursor's choice.
spec fn is_on_cursors_way(
  nodes: [Node],
  node: NodeId,
  offset: Int,
  preference: Preference,
) -> Bool {
  decreases node.index

  if node.index >= nodes.size { return false }
  parent = nodes[node.index].parent else return true
  parent.index < node.index
    and is_cursor_choice(nodes, parent, offset, preference, node)
    and is_on_cursors_way(nodes, parent, offset, preference)
}

// The whole rule for the node at a cursor.
spec fn is_node_at(nodes: [Node], node: NodeId, offset: Int, preference: Preference) -> Bool {
  if preference.empty is :include and has_empty_node_at(nodes, offset) {
    is_preferred_leaf(nodes, node, offset, preference.boundary)
  } else {
    is_on_cursors_way(nodes, node, offset, preference)
      and is_cursor_choice(nodes, node, offset, preference, none)
  }
}
