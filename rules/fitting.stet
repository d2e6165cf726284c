// The terms of the claims on fitting. None of this is compiled.

part of spantree

// The two lists have the same nodes in the same places, whatever their spans.
spec fn has_same_links(a: [Node], b: [Node]) -> Bool {
  a.size == b.size and every at, node in a {
    node.parent == b[at].parent
      and node.given_index == b[at].given_index
      and node.path == b[at].path
      and node.children.size == b[at].children.size
  }
}

// The rest is for the proofs of fitting's steps.

spec fn has_parent_before(node: Node, limit: Int) -> Bool {
  node.parent is some(parent) and parent.index < limit
}

// With these spans, the children of the first `done` nodes nest.
spec fn nest_below(nodes: [Node], spans: [Span], done: Int) -> Bool {
  spans.size == nodes.size
    and done <= nodes.size
    and (every at, node in nodes {
      if node.parent is some(parent) and parent.index < done {
        spans[parent.index].contains(spans[at])
      }
    })
    and every i, a in nodes {
      every j, b in nodes {
        if i != j and a.parent == b.parent and has_parent_before(a, done) {
          not spans[i].overlaps(spans[j])
        }
      }
    }
}

spec fn are_in_a_row(siblings: [Sibling]) -> Bool {
  every j in 0..siblings.size {
    every i in 0..j { siblings[i].span.end <= siblings[j].span.start }
  }
}

spec fn are_inside(siblings: [Sibling], room: Span) -> Bool {
  every sibling in siblings { room.contains(sibling.span) }
}

spec fn lists_each_once(siblings: [Sibling], ids: [NodeId]) -> Bool {
  (every sibling in siblings { ids.has(sibling.id) })
    and (every id in ids {
      any sibling in siblings { sibling.id == id }
    })
    and every j in 0..siblings.size {
      every i in 0..j { siblings[i].id != siblings[j].id }
    }
}

spec fn has_same_ids(a: [Sibling], b: [Sibling]) -> Bool {
  a.size == b.size and every at in 0..a.size { a[at].id == b[at].id }
}
