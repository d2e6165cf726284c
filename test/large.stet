// Runs each query on trees of a million nodes, to catch a recursion, a scan of all the siblings,
// or a walk that starts again from the root at each step.

import spantree { Builder, Preference, Selection, Span, Tree }
import ./support/checks { confirm, confirm_steps }
import ./support/trees { Nested, node_count, scattered, wide_tree, word }

const preference = Preference { boundary: :right, gap: :nearest, empty: :include }

// A walk to the root takes well under a second, or hours if each step searches from the top.
const patience = 20s

// The words are given in a scattered order.
fn try_wide_tree() {
  tree = wide_tree(at => word(scattered(at)))
  for number in 0..node_count - 1 {
    start = word(number).start
    found = tree.node_at(start + 2, preference)
    confirm("node_at", found is some(node) and tree.value(node) == number)
    snapped = tree.snap(Span.between(start + 1, start + 4), preference)
    confirm("snap", snapped?.span == Span.between(start, start + 5))
  }

  covered = tree.covered_by(Span.between(1, 3 * node_count), preference)
  confirm("covered_by", covered is some(siblings) and siblings.nodes.size == node_count - 1)
}

// Brackets inside brackets, around one empty node.
fn try_deep_tree() {
  var root = Nested { number: 0, start: 0, end: 0 }
  for level in 1..=node_count {
    root = Nested { number: level, start: -level, end: level, children: [root] }
  }

  tree = Tree<Int>.of(root, it => (it.start, it.end), it => it.children, it => it.number)
  confirm("path", tree.node_at(0, preference) is some(node) and tree.path(node).size == node_count)
  confirm("snap", tree.snap(Span.between(0, 2), preference)?.span == Span.between(-1, 1))

  var selection = Selection.new(Span.at(0))
  confirm_steps("growing through brackets", patience, node_count, step => {
    selection.grow(tree, preference) is some(node) and tree.value(node) == step + 1
  })
}

// Each level is wider than the one inside it by `before` and `after`, where it has a leaf. It's
// made of `copies` nodes that share its span, and the deepest of them has the level as its value.
fn chain(levels: Int, before: Int, after: Int, copies: Int) -> Tree<Int> {
  var builder = Builder<Int>.new(-1, -levels * before, 2 + levels * after)
  var parent = builder.root()
  for level in reverse 0..=levels {
    (start, end) = (-level * before, 2 + level * after)
    for left in reverse 0..copies {
      parent = builder.add(parent, if left == 0 { level } else { -1 }, start, end)
    }

    if level > 0 {
      _ = builder.add(parent, -1, start, start + before)
      _ = builder.add(parent, -1, end - after, end)
    }
  }

  builder.finish()
}

// A walk takes time for the levels that it passes, whatever their shape, and however often it turns
// back.
fn try_walks() {
  levels = node_count / 4
  for (before, after) in [(0, 1), (1, 0), (1, 1)] {
    for copies in 1..=2 {
      tree = chain(levels, before, after, copies)
      for start in [Span.at(1), Span.between(0, 1)] {
        for steps_back in 0..=2 { walk(tree, levels, start, steps_back) }
      }
    }
  }
}

// Goes to the root and back. After each new level on the way up, it shrinks and grows again.
fn walk(tree: Tree<Int>, levels: Int, start: Span, steps_back: Int) {
  var selection = Selection.new(start)
  confirm_steps("walking from {start}, {steps_back} back", patience, levels + 1, level => {
    lowest = max(level - steps_back, 0)
    for _ in lowest..level {
      if not selection.shrink() { return false }
    }

    for next in lowest..=level {
      if selection.grow(tree, preference).map(node => tree.value(node)) != next { return false }
    }

    true
  })

  confirm("grow", selection.grow(tree, preference) is none)
  for _ in 0..=levels { confirm("shrink", selection.shrink()) }
  confirm("shrink", selection.span == start)
}

fn main() {
  try_wide_tree()
  try_walks()
  try_deep_tree()
}
