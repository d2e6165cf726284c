// Grows a selection by structure, and shrinks it back.

part of spantree

// Returns the node that a range grows to: the smallest one that contains it and is larger. For a
// cursor, that's the node at it or an ancestor of that, with empty nodes always skipped. Returns
// none if the range is the root's whole span or reaches outside it.
pub fn Tree.next_larger(self, range: Span, preference: Preference) -> NodeId? {
  claim never panics
  claim terminates
  claim (result is not none) == is_larger(@span(@root()), range)
  claim if result is some(found) {
    @has(found) and is_larger(@span(found), range) and @span(@root()).contains(@span(found))
  }

  claim if result is some(found) { skips_no_level(@nodes, found, range, preference.boundary) }
  claim if result is some(found) and range.is_empty() {
    grows_from_cursor(@nodes, found, range, preference)
  }

  if not @span(@root()).contains(range) { return none }

  lowest = if range.is_empty() {
    // Starting from a missing token would jump to its statement, past the word at the cursor.
    try @node_at(range.start, Preference { ..preference, empty: :skip })
  } else {
    @deepest_around(range)
  }

  @climb(lowest, range)
}

// Returns the first node that's larger than the range, on the way up from `lowest`.
fn Tree.climb(self, lowest: NodeId, range: Span) -> NodeId? {
  proved require @has(lowest)

  claim terminates
  claim (result is not none) == is_larger(@span(@root()), range)
  claim if result is some(found) {
    @has(found) and is_larger(@span(found), range) and @span(@root()).contains(@span(found))
  }

  claim if result is some(found) { is_first_above(@nodes, found, lowest, range) }

  var node = lowest
  while not @span(node).strictly_contains(range) {
    // No node that the climb has passed was larger than the range.
    invariant @has(node) and is_first_above(@nodes, node, lowest, range)
    decreases node.index

    proof if @parent(node) is some(parent) { within_chains(@nodes, lowest, node, parent) }
    node = try @parent(node)
  }

  proof root_contains(@nodes, node)
  node
}

// A range that remembers what it grew from. Start a new one when the user moves the cursor or
// edits the text.
pub type Selection { pub readonly span: Span, growths: List<Growth> }

// A growth that hasn't been undone: the range that it started from, and the node that it returned.
data Growth { earlier: Span, node: NodeId }

Selection is Equal

pub fn Selection.new(span: Span) -> Selection {
  claim result.span == span and result.history().is_empty()

  Selection { span, growths: [] }
}

// Grows to the next larger node and returns it. A selection that's partly or wholly outside the
// root grows to the smallest range that contains them both, and the result is the root. Once the
// selection contains the root's whole span, nothing changes and the result is none.
pub fn Selection.grow<T: Owned>(edit self, tree: Tree<T>, preference: Preference) -> NodeId? {
  spec whole = tree.span(tree.root())
  spec was_inside = whole.contains(old @span)

  claim never panics
  claim terminates
  claim (result is none) == (old @span).contains(whole)
  claim if result is not none {
    is_larger(@span, old @span) and @history() == old @history() + [old @span]
  } else {
    self == old self
  }

  claim if result is some(grown) and was_inside { @span == tree.span(grown) }
  claim if result is some(grown) and not was_inside {
    grown == tree.root() and is_smallest_around_both(@span, old @span, whole)
  }

  claim if result is some(grown) {
    skips_no_level(tree.nodes, grown, old @span, preference.boundary)
  }

  claim if result is some(grown) and was_inside and (old @span).is_empty() {
    grows_from_cursor(tree.nodes, grown, old @span, preference)
  }

  // No node's span lies between the text that was selected and the text that is now.
  claim every other: NodeId {
    if not (old @span).is_empty() and tree.has(other) and is_larger(tree.span(other), old @span) {
      tree.span(other).contains(@span)
    }
  } by {
    if result is some(grown) and tree.has(other) and is_within(tree.nodes, grown, other) {
      ancestor_contains(tree.nodes, grown, other)
    }
  }

  // One that's inside the root stays there, so it ends at exactly the root's span.
  claim if was_inside { whole.contains(@span) }

  // No node contains a selection that the root doesn't, so going straight to the root skips none.
  proof root_contains_all(tree.nodes)

  // Searching from the root at each step would make a walk cost the square of the tree's depth.
  node = try if @node_in(tree) is some(selected) {
    tree.climb(selected, @span)
  } else if tree.span(tree.root()).contains(@span) {
    tree.next_larger(@span, preference)
  } else if @span.contains(tree.span(tree.root())) {
    none
  } else {
    tree.root()
  }

  @growths.push(Growth { earlier: @span, node })
  @span = around(@span, tree.span(node))
  node
}

// Returns a node that has exactly the selected text, if the latest growth tells of one. That may
// have been in another tree, so its node is checked.
fn Selection.node_in<T: Owned>(self, tree: Tree<T>) -> NodeId? {
  claim if result is some(found) {
    tree.has(found) and tree.span(found) == @span and not @span.is_empty()
  }

  // So a climb from it misses none of the larger nodes.
  claim every other: NodeId {
    if result is some(found) and tree.has(other) and is_larger(tree.span(other), @span) {
      is_within(tree.nodes, found, other)
    }
  } by {
    if result is some(found) and tree.has(other) and is_larger(tree.span(other), @span) {
      sharing_nodes_nest(tree.nodes, found, other)
    }
  }

  node = try @growths.last()?.node
  if not @span.is_empty() and tree.nodes.get(node.index)?.span == @span { node } else { none }
}

// Undoes the latest growth. Returns false if the selection is already where it started.
pub fn Selection.shrink(edit self) -> Bool {
  claim never panics
  claim terminates
  claim result == not (old @history()).is_empty()
  claim if result { @history() + [@span] == old @history() } else { self == old self }

  @span = @growths.pop()?.earlier else return false
  true
}

// For claims: the ranges that shrinking will go back through, oldest first.
pub spec fn Selection.history(self) -> [Span] { @growths.map(growth => growth.earlier) }
