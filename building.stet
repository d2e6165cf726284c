// Takes in a caller's tree, and checks that its spans nest.

part of spantree

// A node that was refused, with its offsets as they were given. The root's path is empty.
pub data Offender { path: List<Int>, start: Int, end: Int }

pub type NestingError =
  | backwards(Offender)
  | outside_parent(child: Offender, parent: Offender)
  | overlapping_siblings(first: Offender, second: Offender)

pub Offender is Shown {
  fn text(self) -> Text { "{@path} at {@start}..{@end}" }
}

pub NestingError is Shown {
  fn text(self) -> Text {
    match self {
      :backwards(node) => "node {node} ends before it starts"
      :outside_parent(child, parent) => "node {child} reaches outside its parent {parent}"
      :overlapping_siblings(first, second) => "siblings {first} and {second} overlap"
    }
  }
}

// Reads a tree whose nodes hold their children. `span_of` returns a node's start and end, and
// `value_of` returns what to keep of it. For a tree that's stored another way, use a Builder.
//
// A node mustn't be its own descendant, or this may go on until memory runs out.
pub fn Tree.of<T: Owned, Source>(
  root: Source,
  span_of: fn(Source) -> (Int, Int),
  children_of: fn(Source) -> [Source],
  value_of: fn(Source) -> T,
) -> Tree<T> fails NestingError {
  claim never panics

  // The tree has the caller's nodes, all of them and no others.
  claim if succeeds {
    given = offsets_of(result.nodes)
    are_copied(result.nodes, result.values, given, root, span_of, children_of, value_of)
      and every node in result.nodes { has_all_children(node, root, children_of) }
  }

  // It's only refused for a fault that's really at the paths in the error.
  claim if fails error { is_true_fault(error, root, span_of, children_of) }

  read_nodes<Builder<T>, T, Source>(root, span_of, children_of, value_of).finish()
}

// Collects a tree one node at a time, in any order that puts a parent before its children.
pub type Builder<T: Owned> { draft: Draft<T> }
  claim parents_contain_children(@draft.nodes)

// Starts a tree with its root.
pub fn Builder.new(take value: T, start: Int, end: Int) -> Builder<T> fails NestingError {
  claim never panics
  claim terminates
  claim fails == (start > end)
  claim if fails error { error == :backwards(Offender { path: [], start, end }) }
  claim if succeeds {
    result.draft.nodes is [only] and only.span == Span { start, end }
  }

  claim if succeeds { identical(result.draft.values[0], value) }

  if start > end { fail :backwards(Offender { path: [], start, end }) }

  Builder { draft: Draft<T>.new(value, Span { start, end }) }
}

pub fn Builder.root(self) -> NodeId { root_id }

// Adds a child to `parent`, and returns an id that also works in the finished tree. A node that's
// refused leaves the builder as it was.
pub fn Builder.add(edit self, parent: NodeId, take value: T, start: Int, end: Int) -> NodeId
    fails NestingError {
  require parent.index < @draft.nodes.size

  spec above = old @draft.nodes[parent.index]

  claim never panics
  claim terminates
  claim succeeds == (above.span.start <= start <= end <= above.span.end)
  claim if fails { identical(self, old self) }
  claim if fails error { reports_bad_child(error, above, start, end) }
  claim if succeeds {
    adds_a_child(@draft, old @draft, parent, result, value, Span { start, end })
  }

  if start > end or not @draft.nodes[parent.index].span.contains(Span { start, end }) {
    given_index = @draft.nodes[parent.index].children.size
    refused = Offender { path: path_to(@draft.nodes, parent) + [given_index], start, end }
    if start > end { fail :backwards(refused) }
    fail :outside_parent(refused, offender(@draft.nodes, parent))
  }

  @draft.add(parent, value, Span { start, end })
}

// Puts each node's children in source order, and checks that none of them overlap.
pub fn Builder.finish(take self) -> Tree<T> fails NestingError {
  claim never panics
  claim terminates
  claim fails == has_overlapping_siblings(old @draft.nodes)
  claim if fails error { reports_overlap(old @draft.nodes, error) }

  // The two paths differ in their last step, and in no other.
  claim if fails :overlapping_siblings(first, second) {
    are_paths_of_siblings(first.path, second.path)
  }

  claim if succeeds { has_same_shape(result.nodes, old @draft.nodes) }
  claim if succeeds { identical(result.values, old @draft.values) }
  claim if succeeds {
    every at, node in old @draft.nodes { result.nodes[at].children.size == node.children.size }
  }

  var nodes = take @draft.nodes, children_with_text = Map<NodeId, List<NodeId>>()
  spec given = nodes
  for at in 0..nodes.size {
    invariant is_linked(nodes) and has_true_paths(nodes) and has_same_shape(nodes, given)

    // The nodes that are still to do are as the builder left them, and the rest are sorted.
    invariant every i in at..nodes.size { are_in_given_order(nodes, nodes[i].children) }
    invariant every i in 0..at { are_in_order(nodes, nodes[i].children) }
    invariant every i in 0..at { lists_children_with_text(nodes, children_with_text, i) }
    invariant every parent, _ in children_with_text { parent.index < at }

    children = in_source_order(nodes, nodes[at].children)
    nodes[at].children = children.map(it => it.id)
    if children.any(it => it.span.is_empty()) {
      children_with_text[NodeId { index: at }] = those_with_text(children)
    }

    proof drops_just_the_empty(nodes, children)
    prove lists_children_with_text(nodes, children_with_text, at)
  }

  Tree { nodes, values: take @draft.values, children_with_text }
}

// A node with its span beside it, so that it can be sorted or moved without touching the tree.
data PlacedNode { id: NodeId, span: Span }

fn in_source_order(nodes: [Node], siblings: [NodeId]) -> List<PlacedNode> fails NestingError {
  proved require is_linked(nodes), has_true_paths(nodes)
  proved require has_no_repeats(siblings), are_in_given_order(nodes, siblings)
  proved require every a in siblings {
    every b in siblings { nodes[a.index].parent == nodes[b.index].parent }
  }

  claim if succeeds {
    ids = result.map(it => it.id)
    is_permutation(ids, siblings) and has_no_repeats(ids) and are_in_order(nodes, ids)
  }

  claim if succeeds {
    every it in result { it.span == nodes[it.id.index].span }
  }

  claim if fails error { reports_overlap(nodes, error) }

  // The key only reads its own entry. If it indexed `nodes`, the proof that nothing panics would
  // rest on an unproved claim about std's sort, and users would be shown that caveat.
  var sorted = siblings.map(id => PlacedNode { id, span: look_up(nodes, id).span })

  // The end is in the key so that an empty node comes before a sibling that starts at its offset.
  spec unsorted = sorted
  sorted.sort_by(it => (it.span.start, it.span.end))
  for at in 1..sorted.size {
    (first, second) = (sorted[at - 1], sorted[at])
    if first.span.overlaps(second.span) {
      fail :overlapping_siblings(offender(nodes, first.id), offender(nodes, second.id))
    }
  }

  prove unsorted.map(it => it.id) == siblings
  proof permutation_map(sorted, unsorted, it => it.id)
  prove is_permutation(sorted.map(it => it.id), siblings)
  sorted
}

fn those_with_text(siblings: [PlacedNode]) -> List<NodeId> {
  siblings.filter_map(it => if it.span.is_empty() { none } else { it.id })
}

fn offender(nodes: [Node], node: NodeId) -> Offender {
  proved require is_linked(nodes), has_true_paths(nodes), node.index < nodes.size

  claim names(result, nodes[node.index])

  span = look_up(nodes, node).span
  Offender { path: path_to(nodes, node), start: span.start, end: span.end }
}
