// Lists the nodes that a range covers, at any depth.

part of spantree

// Returns each node that's wholly inside a range and whose parent isn't, in source order. Unlike
// covered_by, it looks inside the nodes that the range cuts or touches, so they needn't be
// siblings. Only the preference for empty nodes matters, and an empty root is never skipped. A
// range that's outside the tree covers nothing, not even an empty node at the root's end.
pub fn Tree.largest_covered_by(self, range: Span, preference: Preference) -> List<NodeId> {
  spec whole = @span(@root())

  claim never panics
  claim terminates
  claim if is_outside(range, whole) { result.is_empty() }
  claim if not is_outside(range, whole) {
    every node: NodeId {
      result.has(node) == is_largest_inside(@nodes, node, range, preference.empty)
    }
  }

  // They're in the text's order, and the tree's own order settles that of empty ones at an offset.
  claim are_left_to_right(@nodes, result)

  // No node reaches outside the range, is listed twice, or lies below another.
  claim every node in result { is_inside(@nodes, node, range) }
  claim every j in 0..result.size {
    every i in 0..j { are_apart(@nodes, result[i], result[j]) }
  } by {
    further_is_apart(@nodes, result[i], result[j])
  }

  // No whole node that has text is missed.
  claim every node: NodeId {
    if is_inside(@nodes, node, range) and @span(node).start < @span(node).end {
      any listed in result { is_within(@nodes, node, listed) }
    }
  } by {
    is_within_a_largest(@nodes, node, range, preference.empty)
  }

  proof root_contains_all(@nodes)
  if @excludes(range) { return [] }
  if range.contains(@span(@root())) { return [@root()] }

  var found = List<NodeId>(), pending: List<NodeId> = [@root()]
  spec var is_seen = @nodes.map(_ => false)
  while pending.pop() is some(node) {
    // What's found is right, and all else that's to be listed is within a pending node.
    invariant every it in found { is_largest_inside(@nodes, it, range, preference.empty) }
    invariant every it in pending {
      it.index < @nodes.size and not has_parent_inside(@nodes, it, range)
    }

    invariant leaves_none_out(@nodes, found, pending, range, preference.empty)

    // From left to right come the found nodes, and then the stack from its top down.
    invariant are_left_to_right(@nodes, found) and is_stacked(@nodes, pending, :left)
    invariant are_all_left_of(@nodes, found, pending)
    invariant visits_once(@nodes, pending, is_seen)
    decreases is_seen.count(seen => not seen)

    spec rest = pending
    spec was_seen = is_seen
    spec is_seen = is_seen.with_item_at(node.index, true)
    proof children_are_new(@nodes, rest, node, [], was_seen)
    proof where_largest_lie(@nodes, node, range, preference.empty)

    // A node that has none of the range's text could only hold empty nodes that are inside it.
    common = range.intersection(@span(node)) else continue
    if not preference.empty.admits(common) { continue }

    if range.contains(@span(node)) {
      found.push(node)
    } else {
      touching = @children_touching(node, range, preference.empty)
      for at, child in reverse touching {
        invariant pending == rest + touching[at..].reversed()

        pending.push(child)
      }

      proof children_are_new(@nodes, rest, node, touching.reversed(), was_seen)
      proof children_keep_the_order(@nodes, found, rest, node, touching)
      proof children_leave_none_out(@nodes, found, rest, node, touching, range, preference.empty)
    }
  }

  found
}
