// Fits trees of a million nodes in both ways, to catch a recursion, or work for each node that
// grows with its depth or with the number of its siblings.

import spantree { Fitted, FittingBuilder, NodeId, Span, Tree }
import ./support/checks { confirm, timed }
import ./support/trees { Nested, node_count, scattered }

// Each fitting takes under a second, and this is the most that the owner allows.
const patience = 10s

fn fit_by_builder(root: Nested) -> Fitted<Int> {
  var builder = FittingBuilder<Int>.new(root.number, root.start, root.end)
  var pending: List<(NodeId, [Nested])> = [(builder.root(), root.children)]
  while pending.pop() is some((parent, children)) {
    for child in children {
      pending.push((builder.add(parent, child.number, child.start, child.end), child.children))
    }
  }

  builder.finish()
}

// Nodes are numbered in the order of their paths, and `expected` gives each number's fitted span.
fn try_fitting(shape: Str, root: Nested, change_count: Int, expected: fn(Int) -> Span) {
  for by_builder in [false, true] {
    Fitted { tree, report } = timed(shape, patience, () => if by_builder {
      fit_by_builder(root)
    } else {
      Tree<Int>.fit(root, it => (it.start, it.end), it => it.children, it => it.number)
    })

    numbers = report.map(change => tree.value(change.node))
    confirm(shape, numbers.size == change_count and numbers.is_sorted())

    var pending: List<NodeId> = [tree.root()]
    while pending.pop() is some(node) {
      confirm(shape, tree.span(node) == expected(tree.value(node)))
      pending.extend(tree.children(node))
    }
  }
}

// The deepest node widens all the others.
fn try_chain() {
  var root = Nested { number: node_count - 1, start: 0, end: 5 }
  for number in reverse 0..node_count - 1 {
    root = Nested { number, start: 0, end: 1, children: [root] }
  }

  try_fitting("chain", root, node_count - 1, _ => Span.between(0, 5))
}

// The first child keeps the span that they all share.
fn try_equal_siblings() {
  children = List.filled_by(node_count, number => Nested { number, start: 0, end: 10 })
  root = Nested { number: -1, start: 0, end: 10, children }
  try_fitting("equal siblings", root, node_count - 1, number => {
    if number <= 0 { Span.between(0, 10) } else { Span.at(10) }
  })
}

// The root runs backwards, and its children are out of order, each overlapping the next in the
// text.
fn try_scattered_siblings() {
  children = List.filled_by(node_count, number => Nested {
    number,
    start: scattered(number),
    end: scattered(number) + 2,
  })

  root = Nested { number: -1, start: 1, end: 0, children }
  try_fitting("scattered siblings", root, node_count, number => match number {
    -1 => Span.between(0, node_count + 1)
    0 => Span.between(0, 2)
    else => Span.between(scattered(number) + 1, scattered(number) + 2)
  })
}

fn main() {
  try_chain()
  try_equal_siblings()
  try_scattered_siblings()
}
