// Grows a selection by structure, and shrinks it back.

part of spantree

// Returns the node that a range grows to: the smallest one that contains it and is larger. For a
// cursor, that's the node at it or an ancestor of that, with empty nodes always skipped. Returns
// none if the range is the root's whole span or reaches outside it.
pub fn Tree.next_larger(self, range: Span, preference: Preference) -> NodeId? {
  if not @span(@root()).contains(range) { return none }

  var node = if range.is_empty() {
    // Starting from a missing token would jump to its statement, past the word at the cursor.
    try @node_at(range.start, Preference { ..preference, empty: :skip })
  } else {
    @deepest_around(range)
  }

  while not @span(node).strictly_contains(range) { node = try @parent(node) }
  node
}

// A range that remembers what it grew from. Start a new one when the user moves the cursor or
// edits the text.
pub type Selection { pub readonly span: Span, earlier: List<Span> }

Selection is Equal

pub fn Selection.new(span: Span) -> Selection { Selection { span, earlier: [] } }

// Grows to the next larger node and returns it. If there's none, nothing changes.
pub fn Selection.grow<T: Owned>(edit self, tree: Tree<T>, preference: Preference) -> NodeId? {
  node = try tree.next_larger(@span, preference)
  @earlier.push(@span)
  @span = tree.span(node)
  node
}

// Undoes the latest growth. Returns false if the selection is already where it started.
pub fn Selection.shrink(edit self) -> Bool {
  @span = @earlier.pop() else return false
  true
}
