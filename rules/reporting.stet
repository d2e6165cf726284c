// The terms of the claims on fitting's report. None of this is compiled.

part of spantree

// The report has exactly the nodes that changed, each once, in the order of their paths.
spec fn reports_changes(
  report: [SpanChange],
  nodes: [Node],
  given: [Offsets],
  spans: [Span],
) -> Bool {
  reports_changes_before(report, nodes, given, spans, next: none)
}

spec fn reports_changes_before(
  report: [SpanChange],
  nodes: [Node],
  given: [Offsets],
  spans: [Span],
  next: NodeId?,
) -> Bool {
  given.size == nodes.size
    and spans.size == nodes.size
    and (every change in report {
      at = change.node.index
      at < nodes.size
        and is_passed(nodes, nodes[at].path, next)
        and not is_unchanged(spans[at], given[at])
        and (change.given_start, change.given_end) == (given[at].start, given[at].end)
    })
    and (every at, node in nodes {
      if is_passed(nodes, node.path, next) and not is_unchanged(spans[at], given[at]) {
        any change in report { change.node.index == at }
      }
    })
    and every j in 0..report.size {
      every i in 0..j {
        nodes[report[i].node.index].path < nodes[report[j].node.index].path
      }
    }
}

// Whether the walk has been to a path by the time that it comes to `next`, which is none at its
// end.
spec fn is_passed(nodes: [Node], path: [Int], next: NodeId?) -> Bool {
  if next is some(node) { node.index < nodes.size and path < nodes[node.index].path }
}

// The rest is for the proof of the walk.

spec fn is_before_or_within(path: [Int], other: [Int]) -> Bool {
  path < other or other.is_prefix_of(path)
}

spec fn goes_on_from(path: [Int], above: [Int]) -> Bool {
  above.is_prefix_of(path) and path.size > above.size
}

// Where a path lies relative to that of a child.
proof fn compare_with_child(path: [Int], above: [Int], place: Int) {
  claim (path < above + [place])
    == (path <= above or (goes_on_from(path, above) and path[above.size] < place))
  claim (above + [place]).is_prefix_of(path)
    == (goes_on_from(path, above) and path[above.size] == place)
}

// A path that goes on from a node's goes through one of its children.
proof fn goes_through_a_child(nodes: [Node], at: Size, above: NodeId) {
  require forms_a_tree(nodes), has_true_paths(nodes), at < nodes.size, above.index < nodes.size
  decreases at

  claim if goes_on_from(nodes[at].path, nodes[above.index].path) {
    0 <= nodes[at].path[nodes[above.index].path.size] < nodes[above.index].children.size
  }

  if nodes[at].parent is some(parent) {
    goes_through_a_child(nodes, parent.index, above)
    paths_differ(nodes, parent, above)
  }
}
