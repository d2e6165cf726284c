// Runs each query on trees of a million nodes, to catch a recursion or a scan of all the siblings.

import spantree { Builder, Preference, Selection, Span, Tree }

const node_count = 1_000_000
const preference = Preference { boundary: :right, gap: :nearest, empty: :include }

// A walk to the root takes well under a second, or hours if each step searches from the top.
const patience = 20s

data Nested { start: Int, end: Int, children: List<Nested> }
data WrongAnswer { query: Text }
data TooSlow { steps_done: Int }

fn confirm(query: Str, is_right: Bool) {
  if not is_right { fail WrongAnswer { query } }
}

// Words of two characters with a space after each, given in a scattered order.
fn try_wide_tree() {
  var builder = Builder<Int>.new(-1, 0, 3 * node_count)
  for n in 0..node_count {
    word = n * 7919 % node_count
    _ = builder.add(builder.root(), word, 3 * word, 3 * word + 2)
  }

  tree = builder.finish()
  for word in 0..node_count - 1 {
    start = 3 * word
    confirm(
      "node_at",
      tree.node_at(start + 2, preference) is some(node) and tree.value(node) == word,
    )
    snapped = tree.snap(Span.between(start + 1, start + 4), preference)
    confirm("snap", snapped?.span == Span.between(start, start + 5))
  }

  covered = tree.covered_by(Span.between(1, 3 * node_count), preference)
  confirm("covered_by", covered is some(siblings) and siblings.nodes.size == node_count - 1)
}

// Brackets inside brackets, around one empty node.
fn try_deep_tree() {
  var root = Nested { start: 0, end: 0, children: [] }
  for level in 1..=node_count {
    root = Nested { start: -level, end: level, children: [root] }
  }

  tree = Tree<Int>.of(root, it => (it.start, it.end), it => it.children, it => it.end)
  confirm("path", tree.node_at(0, preference) is some(node) and tree.path(node).size == node_count)
  confirm("snap", tree.snap(Span.between(0, 2), preference)?.span == Span.between(-1, 1))

  var selection = Selection.new(Span.at(0))
  deadline = Clock.monotonic() + patience
  for level in 1..=node_count {
    confirm("grow", selection.grow(tree, preference) is some(node) and tree.value(node) == level)
    if Clock.monotonic() > deadline { fail TooSlow { steps_done: level } }
  }
}

fn main() {
  start = Clock.monotonic()
  try_wide_tree()
  middle = Clock.monotonic()
  try_deep_tree()
  Console.print("wide: {middle - start}, deep: {Clock.monotonic() - middle}")
}
