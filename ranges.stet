// Turns a rough range into whole siblings.

part of spantree

// One or more neighboring siblings, in source order, and the span from the first to the last.
pub data Siblings { nodes: List<NodeId>, span: Span }

// Widens a range to the whole of each sibling that it reaches, and trims the gaps at its ends.
// These are children of the deepest node around the range, or else that node itself, if the range
// is exactly its span or it's a leaf. In a gap, the gap preference decides, and a cursor snaps to
// the node at it. Any part that's outside the root is ignored, and if all is, the result is none.
pub fn Tree.snap(self, range: Span, preference: Preference) -> Siblings? {
  inside = try range.intersection(@span(@root()))
  if inside.is_empty() { return @siblings([try @node_at(inside.start, preference)]) }

  around = @deepest_around(inside)
  if @span(around) == inside { return @siblings([around]) }

  reached = @children_reached(around, inside, preference.empty)
  if not reached.is_empty() { return @siblings(reached) }

  @siblings([@child_beside(around, inside, preference) else around])
}

// Like snap, but narrows the range: it keeps only the siblings that are wholly inside it, and
// returns none if there aren't any.
pub fn Tree.covered_by(self, range: Span, preference: Preference) -> Siblings? {
  snapped = try @snap(range, preference)
  @siblings(snapped.nodes.filter(node => range.contains(@span(node))))
}

// The range has to be inside the root, and can't be a cursor, which two siblings could contain.
fn Tree.deepest_around(self, range: Span) -> NodeId {
  proved require range.start < range.end, @span(@root()).contains(range)

  claim is_around(@nodes, result, range.start, range.end)
  claim every other: NodeId {
    if is_around(@nodes, other, range.start, range.end) { is_within(@nodes, result, other) }
  }

  var node = @root()
  while @child_holding(node, range.start, :right) is some(child) and @span(child).contains(range) {
    invariant is_around(@nodes, node, range.start, range.end) and is_within(@nodes, node, @root())
    invariant missed_no_turn(@nodes, node, range.start, range.end)
    decreases @nodes.size - node.index

    node = child
  }

  prove every other: NodeId {
    if is_around(@nodes, other, range.start, range.end) { is_within(@nodes, node, other) }
  } by {
    ends_deepest(@nodes, node, other, range.start, range.end)
  }

  node
}

// A range reaches the children that share text with it, and the empty ones that it contains.
fn Tree.children_reached(self, parent: NodeId, range: Span, empty: EmptyNodes) -> List<NodeId> {
  @children_touching(parent, range).filter(child => {
    if @span(child).is_empty() { empty is :include } else { @span(child).overlaps(range) }
  })
}

fn Tree.siblings(self, take nodes: List<NodeId>) -> Siblings? {
  span = Span { start: @span(try nodes.first()).start, end: @span(try nodes.last()).end }
  Siblings { nodes, span }
}
