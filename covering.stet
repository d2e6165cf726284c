// Lists the nodes that a range covers, at any depth.

part of spantree

// Returns each node that's wholly inside a range and whose parent isn't, in source order. Unlike
// covered_by, it looks inside the nodes that the range cuts or touches, so they needn't be
// siblings. Only the preference for empty nodes matters, and an empty root is never skipped. A
// range that's outside the tree covers nothing, not even an empty node at the root's end.
pub fn Tree.largest_covered_by(self, range: Span, preference: Preference) -> List<NodeId> {
  if not range.is_empty() and not range.overlaps(@span(@root())) { return [] }
  if range.contains(@span(@root())) { return [@root()] }

  var found = List<NodeId>(), pending: List<NodeId> = [@root()]
  while pending.pop() is some(node) {
    // A node that has none of the range's text could only hold empty nodes that are inside it.
    common = range.intersection(@span(node)) else continue
    if not preference.empty.admits(common) { continue }

    if range.contains(@span(node)) {
      found.push(node)
    } else {
      for child in reverse @children_touching(node, range) { pending.push(child) }
    }
  }

  found
}
