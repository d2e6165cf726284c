// Lists what ranges cover in trees of a million nodes, to catch a recursion, a scan of all the
// siblings, or a search for empty nodes when they're skipped.

import spantree { Builder, EmptyNodes, Preference, Span, Tree }
import ./support/checks { confirm, confirm_steps }
import ./support/trees { node_count, wide_tree, word }

const repeats = 100_000

// Each batch of questions takes well under a second, or minutes if each one scans the tree.
const patience = 10s

fn covers(tree: Tree<Int>, start: Int, end: Int, empty: EmptyNodes, values: [Int]) -> Bool {
  preference = Preference { boundary: :right, gap: :nearest, empty }
  tree.largest_covered_by(Span { start, end }, preference).map(node => tree.value(node)) == values
}

fn try_wide_tree() {
  tree = wide_tree(word)
  for empty in EmptyNodes.all {
    confirm("wide, two words", covers(tree, 4, 11, empty, [2, 3]))
    confirm_steps("wide, short ranges", patience, repeats, n => {
      cut = n * 7919 % (node_count - 2)
      covers(tree, 3 * cut + 1, 3 * cut + 8, empty, [cut + 1, cut + 2])
    })

    all_words = List.filled_by(node_count, number => number)
    confirm_steps("wide, every word", patience, 1, _ => {
      covers(tree, 0, 3 * node_count - 1, empty, all_words)
    })
  }
}

// Brackets inside brackets. A node's value is its depth.
fn try_deep_tree() {
  var builder = Builder<Int>.new(0, 0, 2 * node_count)
  var parent = builder.root()
  for depth in 1..node_count {
    parent = builder.add(parent, depth, depth, 2 * node_count - depth)
  }

  tree = builder.finish()
  for empty in EmptyNodes.all {
    confirm_steps("deep", patience, 1, _ => {
      covers(tree, 999_998, 1_000_001, empty, [node_count - 1])
    })
  }
}

// The first of two nodes ends in a million empty ones.
fn try_empty_nodes() {
  var builder = Builder<Int>.new(-1, 0, 10)
  first = builder.add(builder.root(), -2, 0, 5)
  _ = builder.add(builder.root(), -3, 5, 8)
  for n in 0..node_count { _ = builder.add(first, n, 5, 5) }

  tree = builder.finish()
  confirm_steps("empty nodes, skipped", patience, repeats, _ => {
    covers(tree, 5, 9, :skip, [-3]) and covers(tree, 5, 5, :skip, [])
  })

  all_empty = List.filled_by(node_count, n => n)
  confirm_steps("empty nodes, included", patience, 1, _ => covers(tree, 5, 5, :include, all_empty))
}

fn main() {
  try_wide_tree()
  try_deep_tree()
  try_empty_nodes()
}
