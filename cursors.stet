// Finds the node at a cursor, and settles each ambiguity by the caller's preference.

part of spantree

// The fields have no defaults, since what's right for hovering is wrong for completion.
pub data Preference { boundary: Side, gap: Gap, empty: EmptyNodes }

// A cursor lies between two characters. This says which of them it points at.
pub type Side = left | right

// What to choose for text that's in a node but in none of its children, such as whitespace. Where
// there's no such child, the choice is the parent.
pub type Gap =
  | parent
  | touching  // A child that's no distance away. The boundary preference settles a tie.
  | previous
  | next
  | nearest  // The boundary preference settles a tie.

// Whether nodes with no text, such as those left by error recovery, can be chosen.
pub type EmptyNodes = skip | include

fn EmptyNodes.admits(self, span: Span) -> Bool { self is :include or not span.is_empty() }

// Returns the deepest node at an offset, or none if the offset is outside the root.
//
// If empty nodes are included, one that's at the offset wins. Otherwise the search goes down from
// the root, to the child that holds the character on the preferred side, or if no child does, to
// the one that the gap preference names.
pub fn Tree.node_at(self, offset: Int, preference: Preference) -> NodeId? {
  spec whole = @span(@root())
  spec character = pointed_at(offset, preference.boundary)

  claim never panics
  claim terminates
  claim (result is not none) == (whole.start <= offset <= whole.end)
  claim if result is some(found) { is_node_at(@nodes, found, offset, preference) }

  // No other node meets that rule, so nothing but the preference decides.
  claim every other: NodeId {
    if result is not none and is_node_at(@nodes, other, offset, preference) { result == other }
  } by {
    if result is some(found) { only_one_node_at(@nodes, found, other, offset, preference) }
  }

  // The answer is within every node that has the preferred character, unless an empty node won.
  claim if result is some(found)
      and not (preference.empty is :include and @span(found) == Span.at(offset)) {
    every other: NodeId {
      if is_around(@nodes, other, character, character + 1) { is_within(@nodes, found, other) }
    }
  }

  claim if result is some(found) { @has(found) }
  claim if result is some(found) and preference.gap is :parent | :touching {
    is_around(@nodes, found, offset, offset)
  }

  claim if result is some(found) and found != @root() and preference.empty is :skip {
    not @span(found).is_empty()
      and if preference.gap is :parent { is_around(@nodes, found, character, character + 1) }
  }

  if not @span(@root()).contains(Span.at(offset)) { return none }
  if preference.empty is :include and @empty_leaf_at(offset, preference.boundary) is some(leaf) {
    return leaf
  }

  var node = @root()
  while @child_at(node, offset, preference) is some(child) {
    invariant @has(node) and is_within(@nodes, node, @root())
    invariant is_on_cursors_way(@nodes, node, offset, preference)
    invariant missed_no_turn(@nodes, node, character, character + 1)
    invariant if preference.gap is :touching { is_around(@nodes, node, offset, offset) }
    invariant node == @root() or preference.empty.admits(@span(node))
    invariant if node != @root() and preference.gap is :parent {
      is_around(@nodes, node, character, character + 1)
    }

    decreases @nodes.size - node.index

    node = child
  }

  prove every other: NodeId {
    if is_around(@nodes, other, character, character + 1) { is_within(@nodes, node, other) }
  } by {
    ends_deepest(@nodes, node, other, character, character + 1)
  }

  node
}

fn Tree.child_at(self, parent: NodeId, offset: Int, preference: Preference) -> NodeId? {
  proved require @has(parent), preference.empty is :skip or not has_empty_node_at(@nodes, offset)

  claim is_cursor_choice(@nodes, parent, offset, preference, result)

  if @child_holding(parent, offset, preference.boundary) is some(child) { return child }
  @child_beside(parent, Span.at(offset), preference)
}

// Returns the child that holds the character on one side of an offset.
fn Tree.child_holding(self, parent: NodeId, offset: Int, side: Side) -> NodeId? {
  proved require @has(parent)

  spec character = pointed_at(offset, side)

  claim if result is some(child) {
    @children(parent).has(child) and is_around(@nodes, child, character, character + 1)
  }

  claim every child in @children(parent) {
    if is_around(@nodes, child, character, character + 1) { result == child }
  }

  children = @children(parent)
  passed = match side {
    :left => children.partition_point(child => @span(child).end < offset)
    :right => children.partition_point(child => @span(child).end <= offset)
  }

  candidate = try children.get(passed)
  if holds(@span(candidate), offset, side) { candidate } else { none }
}

fn holds(span: Span, offset: Int, side: Side) -> Bool {
  match side {
    :left => span.start < offset <= span.end
    :right => span.start <= offset < span.end
  }
}

// Returns the child that the gap preference names, for a range that lies in one of parent's gaps.
fn Tree.child_beside(self, parent: NodeId, range: Span, preference: Preference) -> NodeId? {
  proved require is_in_gap(@nodes, parent, range, preference.empty)

  claim is_gap_choice(@nodes, parent, range, preference, result)

  match preference.gap {
    :parent => none
    :previous => @child_before(parent, range.start, preference.empty)
    :next => @child_after(parent, range.end, preference.empty)
    :nearest => @nearest_child(parent, range, preference)
    :touching => {
      nearest = try @nearest_child(parent, range, preference)
      if @span(nearest).touches(range) { nearest } else { none }
    }
  }
}

fn Tree.child_before(self, parent: NodeId, offset: Int, empty: EmptyNodes) -> NodeId? {
  proved require @has(parent)

  claim if result is some(found) {
    @children(parent).has(found) and counts(@span(found), empty) and @span(found).end <= offset
  }

  claim every other in @children(parent) {
    if counts(@span(other), empty) and @span(other).end <= offset {
      result is some(found)
        and (found == other or comes_before(@nodes[other.index], @nodes[found.index]))
    }
  }

  children = @children_admitted(parent, empty)
  passed = children.partition_point(child => @span(child).end <= offset)
  children[..passed].last()
}

fn Tree.child_after(self, parent: NodeId, offset: Int, empty: EmptyNodes) -> NodeId? {
  proved require @has(parent)

  claim if result is some(found) {
    @children(parent).has(found) and counts(@span(found), empty) and offset <= @span(found).start
  }

  claim every other in @children(parent) {
    if counts(@span(other), empty) and offset <= @span(other).start {
      result is some(found)
        and (found == other or comes_before(@nodes[found.index], @nodes[other.index]))
    }
  }

  children = @children_admitted(parent, empty)
  passed = children.partition_point(child => @span(child).start < offset)
  children[passed..].first()
}

fn Tree.nearest_child(self, parent: NodeId, range: Span, preference: Preference) -> NodeId? {
  proved require is_in_gap(@nodes, parent, range, preference.empty)

  claim is_gap_choice(@nodes, parent, range, Preference { ..preference, gap: :nearest }, result)

  after = @child_after(parent, range.end, preference.empty)
  previous = @child_before(parent, range.start, preference.empty) else return after
  next = after else return previous

  // Offsets can be any Int, so the distance between two may not fit in one.
  to_previous = i128(range.start) - i128(@span(previous).end)
  to_next = i128(@span(next).start) - i128(range.end)
  goes_back = if to_previous == to_next {
    preference.boundary is :left
  } else {
    to_previous < to_next
  }

  if goes_back { previous } else { next }
}

// Returns the leftmost or rightmost empty leaf at an offset. It looks inside the nodes on both
// sides, since a missing token is often the last child of a node that ends at the cursor.
fn Tree.empty_leaf_at(self, offset: Int, side: Side) -> NodeId? {
  claim terminates
  claim (result is not none) == has_empty_node_at(@nodes, offset)
  claim if result is some(leaf) { is_preferred_leaf(@nodes, leaf, offset, side) }

  proof root_contains_all(@nodes)
  var pending: List<NodeId> = [@root()]
  spec var is_seen = @nodes.map(_ => false)
  while pending.pop() is some(node) {
    invariant is_stacked(@nodes, pending, side) and loses_no_leaf(@nodes, pending, offset, side)
    invariant visits_once(@nodes, pending, is_seen)
    decreases is_seen.count(seen => not seen)

    spec rest = pending
    spec was_seen = is_seen
    spec is_seen = is_seen.with_item_at(node.index, true)
    if @span(node) == Span.at(offset) and @children(node).is_empty() {
      proof top_leaf_is_preferred(@nodes, rest, node, offset, side)
      return node
    }

    outer = @outer_children_at(node, offset, side)
    match side {
      :left => for at, child in reverse outer {
        invariant pending == rest + outer[at..].reversed()

        pending.push(child)
      }
      :right => pending.extend(outer)
    }

    spec pushed = if side is :left { outer.reversed() } else { outer }
    proof children_replace_top(@nodes, rest, node, pushed, offset, side)
    proof children_are_new(@nodes, rest, node, pushed, was_seen)
  }

  prove every node: NodeId { not is_empty_at(@nodes, node, offset) } by {
    empty_node_has_a_leaf(@nodes, node, offset)
  }

  none
}

// Of the children at an offset, returns the two that are furthest to one side. Only the first and
// last can have text, so if there are more, one of the two is empty and has a leaf that beats them.
fn Tree.outer_children_at(self, parent: NodeId, offset: Int, side: Side) -> [NodeId] {
  proved require @has(parent)

  claim are_in_order(@nodes, result)
  claim every child in result { @parent(child) == parent }
  claim loses_no_child(@nodes, result, parent, offset, side)

  touching = @children_touching(parent, Span.at(offset), :include)

  // The second child from either end is empty, and beats all of those that are further in.
  prove every at in 2..touching.size {
    is_empty_at(@nodes, touching[1], offset)
      and is_further_sibling(@nodes, touching[1], touching[at], :left)
  }

  prove every at in 0..touching.size - 2 {
    is_empty_at(@nodes, touching[touching.size - 2], offset)
      and is_further_sibling(@nodes, touching[touching.size - 2], touching[at], :right)
  }

  if side is :left { touching.first_items(2) } else { touching.last_items(2) }
}

fn Tree.children_touching(self, parent: NodeId, range: Span, empty: EmptyNodes) -> [NodeId] {
  proved require @has(parent)

  claim are_in_order(@nodes, result)
  claim every child in result { @parent(child) == parent and @span(child).touches(range) }
  claim every child in result { counts(@span(child), empty) }
  claim every child in @children(parent) {
    if counts(@span(child), empty) and @span(child).touches(range) { result.has(child) }
  }

  children = @children_admitted(parent, empty)
  rest = children[children.partition_point(child => @span(child).end < range.start)..]
  rest[..rest.partition_point(child => @span(child).start <= range.end)]
}

// Search these rather than step over the empty children, of which fitting can leave any number.
fn Tree.children_admitted(self, parent: NodeId, empty: EmptyNodes) -> [NodeId] {
  proved require @has(parent)

  claim are_those_that_count(@nodes, result, @children(parent), empty)

  if empty is :skip and @children_with_text.get(parent) is some(children) { return children }
  @children(parent)
}
