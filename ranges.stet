// Turns a rough range into whole siblings.

part of spantree

// One or more neighboring siblings, in source order, and the span from the first to the last.
pub data Siblings { nodes: List<NodeId>, span: Span }

// Widens a range to the whole of each sibling that it reaches, and trims the gaps at its ends.
// These are children of the deepest node around the range, or else that node itself, if the range
// is exactly its span or it's a leaf. In a gap, the gap preference decides, and a cursor snaps to
// the node at it. Any part that's outside the root is ignored. The result is none if the range
// doesn't touch the root, or only meets it at an end and isn't a cursor.
pub fn Tree.snap(self, range: Span, preference: Preference) -> Siblings? {
  spec whole = @span(@root())

  claim never panics
  claim terminates
  claim (result is none) == is_outside(range, whole)
  claim if result is some(found) { are_whole_siblings(@nodes, found) }
  claim if result is some(found) {
    range.intersection(whole) is some(inside)
      and is_snapped(@nodes, found.nodes, inside, preference)
  }

  // Selecting other text never selects any of this tree's.
  claim if result is some(found) and not range.is_empty() and not found.span.is_empty() {
    share_text(range, whole)
  }

  // It never spills out of a node that the range was in.
  claim if result is some(found) and range.start < range.end {
    every other: NodeId {
      if is_around(@nodes, other, range.start, range.end) { @span(other).contains(found.span) }
    }
  }

  // It never drops or cuts a leaf that the range had some of, however deep that is.
  claim if result is some(found) {
    every leaf: NodeId {
      if @has(leaf) and @children(leaf).is_empty() and share_text(@span(leaf), range) {
        found.span.contains(@span(leaf))
      }
    }
  }

  // No sibling that shares text with the range is left out.
  claim if result is some(found) {
    every other: NodeId {
      if @has(other)
          and @parent(other) == @parent(found.nodes[0])
          and share_text(@span(other), range) {
        found.nodes.has(other)
      }
    }
  }

  // Nothing is taken from further away, unless the gap preference asks for that.
  claim if result is some(found) and preference.gap is :parent | :touching {
    every node in found.nodes {
      @span(node).start <= range.end and range.start <= @span(node).end
    }
  }

  proof root_contains_all(@nodes)

  // Siblings share no text, so where the range is within one node, it reaches none of the others.
  prove every a: NodeId, b: NodeId {
    if @has(a) and @has(b) and a != b and @parent(a) == @parent(b) {
      @span(a).end <= @span(b).start or @span(b).end <= @span(a).start
    }
  }

  if @excludes(range) { return none }

  inside = try range.intersection(@span(@root()))
  if inside.is_empty() { return @siblings([try @node_at(inside.start, preference)]) }

  around = @deepest_around(inside)
  prove every other: NodeId {
    if is_around(@nodes, other, inside.start, inside.end) { @span(other).contains(@span(around)) }
  } by {
    ancestor_contains(@nodes, around, other)
  }

  prove every leaf: NodeId {
    if @has(leaf) and @children(leaf).is_empty() and share_text(@span(leaf), inside) {
      leaf == around or any child in @children(around) { @span(child).contains(@span(leaf)) }
    }
  } by {
    sharing_nodes_nest(@nodes, leaf, around)
    is_within_a_child(@nodes, leaf, around)
    is_within_a_child(@nodes, around, leaf)
  }

  if @span(around) == inside { return @siblings([around]) }

  reached = @children_reached(around, inside, preference.empty)
  if not reached.is_empty() { return @siblings(reached) }

  @siblings([@child_beside(around, inside, preference) else around])
}

// Like snap, but narrows the range: it keeps only the siblings that are wholly inside it, and
// returns none if there aren't any.
pub fn Tree.covered_by(self, range: Span, preference: Preference) -> Siblings? {
  claim never panics
  claim terminates
  claim if result is some(found) {
    are_whole_siblings(@nodes, found)
      and range.start <= found.span.start
      and found.span.end <= range.end
  }

  claim if @snap(range, preference) returns some(snapped) {
    every node: NodeId {
      (result is some(found) and found.nodes.has(node))
        == (snapped.nodes.has(node) and is_inside(@nodes, node, range))
    }
  }

  claim if is_outside(range, @span(@root())) { result is none }

  // A range that's in one node covers the text of each child of that node that's wholly inside it.
  claim every node: NodeId {
    if is_enclosed_child(@nodes, node, range) {
      result is some(found) and found.span.contains(@span(node))
    }
  } by {
    if @has(node) and @parent(node) is some(parent) { root_contains(@nodes, parent) }
    if is_enclosed_child(@nodes, node, range) and @snap(range, preference) is some(snapped) {
      enclosed_child_is_snapped(@nodes, snapped.nodes, node, range, preference)
    }
  }

  snapped = try @snap(range, preference)
  @siblings(@wholly_inside(snapped.nodes, range))
}

// Whether a range is outside the tree. One that only meets the root at an end is, unless it's a
// cursor, since cutting it down to the root would leave a cursor that the user never placed.
fn Tree.excludes(self, range: Span) -> Bool {
  claim result == is_outside(range, @span(@root()))

  whole = @span(@root())
  if range.is_empty() { not range.touches(whole) } else { not range.overlaps(whole) }
}

fn Tree.wholly_inside(self, siblings: [NodeId], range: Span) -> List<NodeId> {
  proved require are_in_order(@nodes, siblings)

  claim are_in_order(@nodes, result)
  claim every node in result { siblings.has(node) and range.contains(@span(node)) }
  claim every node in siblings {
    if range.contains(@span(node)) { result.has(node) }
  }

  siblings.filter(node => range.contains(@span(node)))
}

// The range has to be inside the root, and can't be a cursor, which two siblings could contain.
fn Tree.deepest_around(self, range: Span) -> NodeId {
  proved require range.start < range.end, @span(@root()).contains(range)

  claim terminates
  claim is_deepest_around(@nodes, result, range)

  var node = @root()
  while @child_holding(node, range.start, :right) is some(child) and @span(child).contains(range) {
    // The search only goes down from the root, through nodes that are around the range.
    invariant is_around(@nodes, node, range.start, range.end) and is_within(@nodes, node, @root())

    // No child that the search passed by is around the range.
    invariant missed_no_turn(@nodes, node, range.start, range.end)
    decreases @nodes.size - node.index

    node = child
  }

  prove every other: NodeId {
    if is_around(@nodes, other, range.start, range.end) { is_within(@nodes, node, other) }
  } by {
    ends_deepest(@nodes, node, other, range.start, range.end)
  }

  node
}

// A range reaches the children that share text with it, and the empty ones that it contains.
fn Tree.children_reached(self, parent: NodeId, range: Span, empty: EmptyNodes) -> List<NodeId> {
  proved require @has(parent), range.start < range.end

  claim are_in_order(@nodes, result)
  claim every child in result { @parent(child) == parent and @span(child).touches(range) }
  claim every child in result { reaches(@nodes, child, range, empty) }
  claim every child in @children(parent) {
    if reaches(@nodes, child, range, empty) { result.has(child) }
  }

  @children_touching(parent, range, empty)
    .filter(child => @span(child).is_empty() or @span(child).overlaps(range))
}

fn Tree.siblings(self, take nodes: List<NodeId>) -> Siblings? {
  proved require are_in_order(@nodes, nodes)

  claim (result is none) == nodes.is_empty()
  claim if result is some(found) {
    found.nodes == nodes
      and found.span.start == @span(nodes[0]).start
      and found.span.end == @span(nodes[nodes.size - 1]).end
      and every node in nodes { found.span.contains(@span(node)) }
  }

  span = Span { start: @span(try nodes.first()).start, end: @span(try nodes.last()).end }
  Siblings { nodes, span }
}
