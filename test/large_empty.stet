// Asks questions beside a million empty siblings, to catch a scan of those that aren't in the
// answer.

import spantree { EmptyNodes, FittingBuilder, NodeId, Preference, Selection, Span, Tree }
import ./support/checks { confirm_steps }
import ./support/trees { Row, node_count, wide_tree, word }

const repeats = 100_000
const usual = Preference { boundary: :right, gap: :touching, empty: :skip }

// This is what the owner allows for all the repeats of a question. With a scan, they take minutes.
const patience = 1s

fn ask_often(question: Str, is_right: fn() -> Bool) {
  confirm_steps(question, patience, repeats, _ => is_right())
}

// In these trees, a child's value is its path's only step.
fn is_child(tree: Tree<Int>, found: NodeId?, number: Int) -> Bool {
  found is some(node) and tree.value(node) == number
}

fn are_children(tree: Tree<Int>, found: [NodeId], numbers: [Int]) -> Bool {
  found.map(node => tree.value(node)) == numbers
}

fn fitted_wide_tree(root_end: Int, child: fn(Int) -> Row) -> Tree<Int> {
  var builder = FittingBuilder<Int>.new(-1, 0, root_end)
  for at in 0..node_count {
    row = child(at)
    _ = builder.add(builder.root(), row.number, row.start, row.end)
  }

  builder.finish().tree
}

fn empty_at(number: Int, offset: Int) -> Row { Row { number, start: offset, end: offset } }

// Fitting leaves all but the first child at 10..10.
fn try_heap_at_the_end() {
  tree = fitted_wide_tree(10, number => Row { number, start: 0, end: 10 })
  ask_often("covering 8..10", () => tree.largest_covered_by(Span.between(8, 10), usual).is_empty())
  ask_often("the node at 10", () => is_child(tree, tree.node_at(10, usual), 0))
  for empty in EmptyNodes.all {
    ask_often("growing from 10, {empty}", () => {
      var selection = Selection.new(Span.at(10))
      grown = selection.grow(tree, Preference { ..usual, empty })
      is_child(tree, grown, 0) and selection.span == Span.between(0, 10)
    })
  }

  right = Preference { ..usual, empty: :include }
  left = Preference { ..right, boundary: :left }
  ask_often("the last empty node", () => is_child(tree, tree.node_at(10, right), 999_999))
  ask_often("the first empty node", () => is_child(tree, tree.node_at(10, left), 1))
}

// Every other child has no position, so fitting leaves it at 0..0.
fn try_heap_at_the_start() {
  tree = fitted_wide_tree(3 * node_count, number => {
    if number % 2 == 0 { word(number) } else { empty_at(number, -1) }
  })

  ask_often("covering 0..2", () => {
    are_children(tree, tree.largest_covered_by(Span.between(0, 2), usual), [0])
  })

  ask_often("snapping 0..7", () => {
    found = tree.snap(Span.between(0, 7), usual) else return false
    are_children(tree, found.nodes, [0, 2]) and found.span == Span.between(0, 8)
  })

  ask_often("covering 0..7 at one level", () => {
    found = tree.covered_by(Span.between(0, 7), usual) else return false
    are_children(tree, found.nodes, [0])
  })
}

// Only the first and last children have text, and the others are three apart.
fn try_spread_through_a_gap() {
  last = node_count - 1
  tree = wide_tree(number => {
    if number == 0 or number == last { word(number) } else { empty_at(number, 3 * number) }
  })

  previous = Preference { ..usual, gap: :previous }
  next = Preference { ..usual, gap: :next }
  nearest = Preference { ..usual, gap: :nearest }
  ask_often("touching", () => tree.node_at(1_500_000, usual) == tree.root())
  ask_often("previous", () => is_child(tree, tree.node_at(1_500_000, previous), 0))
  ask_often("next", () => is_child(tree, tree.node_at(1_500_000, next), last))
  ask_often("nearest, after", () => is_child(tree, tree.node_at(1_500_000, nearest), last))
  ask_often("nearest, before", () => is_child(tree, tree.node_at(1_499_999, nearest), 0))
  ask_often("snapping in the gap", () => {
    found = tree.snap(Span.between(1_500_000, 1_500_001), nearest) else return false
    are_children(tree, found.nodes, [last])
  })
}

fn main() {
  try_heap_at_the_end()
  try_heap_at_the_start()
  try_spread_through_a_gap()
}
