// Takes in a tree with any offsets, and moves its spans until they nest. README.md has the rule.

part of spantree

// The report has each node whose span isn't the one that it was given, in the order of their paths.
pub data Fitted<T: Owned> { tree: Tree<T>, report: List<SpanChange> }

// Reads a tree as `Tree.of` does, but fits its spans and refuses none. For a tree that's stored
// another way, use a FittingBuilder.
//
// A node mustn't be its own descendant, or this goes on until memory runs out.
pub fn Tree.fit<T: Owned, Source>(
  root: Source,
  span_of: fn(Source) -> (Int, Int),
  children_of: fn(Source) -> [Source],
  value_of: fn(Source) -> T,
) -> Fitted<T> {
  claim never panics

  // The tree has the caller's nodes, all of them and no others. What a FittingBuilder promises
  // holds for their offsets.
  claim every node in result.tree.nodes { has_all_children(node, root, children_of) }
  claim any given: List<Offsets> {
    nodes = result.tree.nodes
    are_copied(nodes, result.tree.values, given, root, span_of, children_of, value_of)
      and is_unchanged_if_it_nested(nodes, given)
      and sound_nodes_keep_text(nodes, given)
      and reports_changes(result.report, nodes, given, nodes.map(node => node.span))
  }

  read_nodes<FittingBuilder<T>, T, Source>(root, span_of, children_of, value_of).finish()
}

// Collects a tree one node at a time, as a Builder does, but fits its spans and refuses none.
pub type FittingBuilder<T: Owned> { draft: Draft<T>, given: List<Offsets> }
  claim are_made_forwards(@draft.nodes, @given)

// A node's ends as the caller gave them. Unlike a Span's, they may run backwards.
data Offsets { start: Int, end: Int }

// Starts a tree with its root.
pub fn FittingBuilder.new(take value: T, start: Int, end: Int) -> FittingBuilder<T> {
  claim never panics
  claim terminates
  claim result.given == [Offsets { start, end }] and identical(result.draft.values, [value])

  draft = Draft<T>.new(value, forwards(start, end))
  FittingBuilder { draft, given: [Offsets { start, end }] }
}

pub fn FittingBuilder.root(self) -> NodeId { root_id }

// Adds a child to `parent`, and returns an id that also works in the fitted tree.
pub fn FittingBuilder.add(
  edit self,
  parent: NodeId,
  take value: T,
  start: Int,
  end: Int,
) -> NodeId {
  require parent.index < @draft.nodes.size

  claim never panics
  claim terminates
  claim adds_a_child(@draft, old @draft, parent, result, value, forwards(start, end))
  claim @given == old @given + [Offsets { start, end }]

  @given.push(Offsets { start, end })
  @draft.add(parent, value, forwards(start, end))
}

pub fn FittingBuilder.finish(take self) -> Fitted<T> {
  spec given = old @given

  claim never panics
  claim terminates
  claim has_same_links(result.tree.nodes, old @draft.nodes)
    and identical(result.tree.values, old @draft.values)
  claim is_unchanged_if_it_nested(result.tree.nodes, given)
  claim sound_nodes_keep_text(result.tree.nodes, given)
  claim reports_changes(
    result.report,
    result.tree.nodes,
    given,
    result.tree.nodes.map(node => node.span),
  )

  spans = fitted_spans(@draft.nodes)
  report = changes(@draft.nodes, @given, spans)
  var nodes = take @draft.nodes
  for at in 0..nodes.size {
    invariant nodes.size == old @draft.nodes.size
    invariant every i, node in old @draft.nodes {
      identical(nodes[i], if i < at { Node { ..node, span: spans[i] } } else { node })
    }

    nodes[at].span = spans[at]
  }

  // This sorts the children again, since those that were left empty at one offset go in the order
  // given, and not in the one that they were separated in.
  builder = Builder { draft: Draft { nodes, values: take @draft.values } }
  tree = builder.finish() catch _ { panic("fitted siblings never overlap") }
  prove every at, node in tree.nodes {
    if is_sound(tree.nodes, given, at) { keeps_text(node.span, given[at]) }
  } by {
    sound_node_keeps_text(old @draft.nodes, tree.nodes, given, spans, at)
  }

  Fitted { tree, report }
}

// A node that runs backwards becomes empty at its start.
fn forwards(start: Int, end: Int) -> Span { Span { start, end: max(start, end) } }

// Returns a span for each node, such that they all nest.
fn fitted_spans(nodes: [Node]) -> List<Span> {
  proved require forms_a_tree(nodes)

  spec nests = parents_contain_children(nodes) and not has_overlapping_siblings(nodes)

  claim nest_below(nodes, result, nodes.size)
  claim result[0].contains(nodes[0].span) and keep_text_below(nodes, result, nodes.size)
  claim if nests {
    every at, node in nodes { result[at] == node.span }
  }

  reaches = reaches_of(nodes)
  var spans = nodes.map(node => node.span)
  spans[0] = around(spans[0], reaches[0])
  for at, node in nodes {
    invariant nest_below(nodes, spans, at)
    invariant spans[0].contains(nodes[0].span) and keep_text_below(nodes, spans, at)

    var children = separated(nodes, node.children, spans[at])
    widen(edit children, reaches, spans[at])
    spec before = spans
    for done, child in children {
      invariant every i in 0..done { spans[children[i].id.index] == children[i].span }
      invariant every i, other in nodes { other.parent?.index == at or spans[i] == before[i] }

      spans[child.id.index] = child.span
    }
  }

  spans
}

// A node's reach is the smallest range around those of its descendants that aren't empty.
fn reaches_of(nodes: [Node]) -> List<Span?> {
  proved require forms_a_tree(nodes)

  claim result.size == nodes.size
  claim if parents_contain_children(nodes) {
    every at, node in nodes { has_nothing_to_reach(node.span, result[at]) }
  }

  var reaches = List<Span?>.filled(nodes.size, none)
  for at, node in reverse nodes {
    text: Span? = if node.span.is_empty() { reaches[at] } else { around(node.span, reaches[at]) }
    if text is some(span) and node.parent is some(parent) {
      reaches[parent.index] = around(span, reaches[parent.index])
    }
  }

  reaches
}

// Brings siblings inside their parent's span, and returns them in order. Where two share some text,
// the earlier keeps it.
fn separated(nodes: [Node], siblings: [NodeId], room: Span) -> List<PlacedNode> {
  proved require has_no_repeats(siblings), every id in siblings { id.index < nodes.size }

  claim lists_each_once(result, siblings)
  claim stay_in_room(result, room) and are_in_a_row(result)
  claim every sibling in result {
    if has_room(nodes, sibling.id, siblings, room) { sibling.span == nodes[sibling.id.index].span }
  }

  var sorted =
    siblings.map(id => PlacedNode { id, span: brought_inside(look_up(nodes, id).span, room) })
  sorted.sort_by(it => (it.span.start, it.span.end))
  spec inside = sorted
  for at in 1..sorted.size {
    invariant has_same_ids(sorted, inside) and stay_in_room(sorted, room)
    invariant every i in at..sorted.size { sorted[i] == inside[i] }
    invariant every i, sibling in inside {
      if has_room(nodes, sibling.id, siblings, room) {
        sorted[i] == sibling and (i < at or sorted[at - 1].span.end <= sibling.span.start)
      }
    }

    (taken, span) = (sorted[at - 1].span.end, sorted[at].span)
    sorted[at].span = Span { start: max(span.start, taken), end: max(span.end, taken) }
  }

  sorted
}

// Widens each sibling in turn towards its reach, as far as its neighbors and its parent allow.
fn widen(edit siblings: [PlacedNode], reaches: [Span?], room: Span) {
  proved require stay_in_room(siblings, room), are_in_a_row(siblings)
  proved require every sibling in siblings { sibling.id.index < reaches.size }

  claim has_same_ids(siblings, old siblings)
  claim stay_in_room(siblings, room) and are_in_a_row(siblings)
  claim every at, was in old siblings {
    siblings[at].span.contains(was.span)
      and around(was.span, reaches[was.id.index]).contains(siblings[at].span)
  }

  for at in 0..siblings.size {
    start = if at > 0 { siblings[at - 1].span.end } else { room.start }
    end = if at + 1 < siblings.size { siblings[at + 1].span.start } else { room.end }
    wanted = around(siblings[at].span, look_up(reaches, siblings[at].id))
    siblings[at].span = brought_inside(wanted, Span { start, end })
  }
}

fn brought_inside(span: Span, room: Span) -> Span {
  Span { start: span.start.clamp(room.start, room.end), end: span.end.clamp(room.start, room.end) }
}
