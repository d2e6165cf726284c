import spantree { EmptyNodes, Preference, Span, Tree }
import ./model { Row, Stroke }
import ./samples { at, fit, tree_of }

// f(a+b, cd); g(x)
fn two_calls() -> Tree<Text> {
  sum = at(2, 5, [at(2, 3), at(3, 4), at(4, 5)])
  tree_of(at(0, 20, [at(0, 11, [at(0, 1), sum, at(7, 9)]), at(12, 18, [at(12, 13), at(14, 17)])]))
}

// There's an empty node at 8 between two siblings, and one inside each of them.
fn with_empty_nodes() -> Tree<Text> {
  before = at(2, 8, [at(2, 5), at(8, 8)])
  after = at(8, 14, [at(8, 8), at(9, 12)])
  tree_of(at(0, 20, [before, at(8, 8), after, at(16, 16)]))
}

// Tries every boundary and gap preference.
fn expect_paths(
  tree: Tree<Text>,
  start: Int,
  end: Int,
  paths: [List<Int>],
  empty: EmptyNodes = :skip,
) {
  for preference in model.every_preference().filter(it => it.empty == empty) {
    found = tree.largest_covered_by(Span { start, end }, preference)
    expect found.map(id => tree.path(id)) == paths
  }
}

test "a range covers whole nodes inside the ones that it cuts" {
  expect_paths(two_calls(), 2, 15, [[0, 1], [0, 2], [1, 0]])
  expect_paths(two_calls(), 3, 13, [[0, 1, 1], [0, 1, 2], [0, 2], [1, 0]])
}

test "covered_by still stays at one level" {
  preference = each(model.every_preference())
  expect two_calls().covered_by(Span.between(2, 15), preference) is none
  expect two_calls().covered_by(Span.between(3, 13), preference) is none
}

test "only a range around the whole root gives the root" {
  expect_paths(two_calls(), 0, 19, [[0], [1]])
  expect_paths(two_calls(), 0, 20, [[]])
  expect_paths(two_calls(), -5, 30, [[]])
  expect_paths(two_calls(), -5, 6, [[0, 0], [0, 1]])
  expect_paths(two_calls(), 13, 30, [[1, 1]])
}

test "a range with no whole node in it gives an empty list" {
  for (start, end) in [(8, 10), (5, 7), (15, 16), (3, 3)] {
    expect_paths(two_calls(), start, end, [])
  }
}

test "nodes come in the text's order, and the outermost stands for those that share its span" {
  tree = tree_of(at(0, 12, [at(6, 10, [at(6, 10, [at(6, 8)])]), at(1, 4)]))
  expect_paths(tree, 6, 10, [[0]])
  expect_paths(tree, 1, 10, [[1], [0]])
  expect_paths(tree, 1, 9, [[1], [0, 0, 0]])
}

test "included empty nodes count at either end of the range" {
  expect_paths(with_empty_nodes(), 2, 8, [[0], [1], [2, 0]], :include)
  expect_paths(with_empty_nodes(), 8, 16, [[0, 1], [1], [2], [3]], :include)
  expect_paths(with_empty_nodes(), 2, 8, [[0]])
  expect_paths(with_empty_nodes(), 8, 16, [[2]])
}

test "included empty nodes count at a cursor, and in the nodes that the range cuts" {
  expect_paths(with_empty_nodes(), 8, 8, [[0, 1], [1], [2, 0]], :include)
  expect_paths(with_empty_nodes(), 6, 13, [[0, 1], [1], [2, 0], [2, 1]], :include)
  expect_paths(with_empty_nodes(), 8, 8, [])
  expect_paths(with_empty_nodes(), 6, 13, [[2, 1]])
}

test "a fitted tree is covered by its new spans" {
  fitted = fit(at(0, 30, [at(0, 8), at(16, 30, [at(25, 30), at(10, 15)])]))
  expect_paths(fitted.tree, 0, 20, [[0], [1, 1]])
}

test "a range outside the tree doesn't cover an empty node at the root's end" {
  tree = tree_of(at(10, 20, [at(10, 10), at(10, 14), at(20, 20)]))
  expect_paths(tree, 5, 10, [], :include)
  expect_paths(tree, 20, 25, [], :include)
  expect_paths(tree, 10, 10, [[0]], :include)
  expect_paths(tree, 20, 20, [[2]], :include)
  expect_paths(tree, 19, 25, [[2]], :include)
}

test "an only child that's empty at the root's end needs a range with some of the root's text" {
  tree = tree_of(at(10, 20, [at(20, 20)]))
  expect_paths(tree, 19, 25, [[0]], :include)
  expect_paths(tree, 20, 25, [], :include)
}

test "an empty root is covered by a range across it or a cursor at it, and not from one side" {
  tree = tree_of(at(10, 10, [at(10, 10)]))
  empty = each(EmptyNodes.all)
  expect_paths(tree, 5, 15, [[]], empty)
  expect_paths(tree, 10, 10, [[]], empty)
  expect_paths(tree, 5, 10, [], empty)
  expect_paths(tree, 10, 15, [], empty)
}

test "a range can run from the least Int to the greatest" {
  (low, high) = (Int.min_value(), Int.max_value())
  tree = tree_of(at(low, high, [at(low, 0), at(0, high, [at(high, high)])]))
  expect_paths(tree, low, high, [[]])
  expect_paths(tree, low, high - 1, [[0]])
  expect_paths(tree, 1, high, [[1, 0]], :include)
}

fn expect_model_answers(rows: [Row], preference: Preference) {
  tree = model.real_tree(rows)
  for range in model.every_range(rows) {
    found = tree.largest_covered_by(range, preference)
    expected = model.largest_covered_by(rows, range.start, range.end, preference.empty)
    expect found.map(id => rows[tree.value(id)]) == expected
  }
}

test "every range in every small tree agrees with the model" {
  for rows in model.every_tree(7) {
    for preference in model.every_preference() { expect_model_answers(rows, preference) }
  }
}

test "every range in a generated tree agrees with the model" (
  strokes: List<Stroke>,
  preference: Preference,
) {
  expect_model_answers(model.rows_of(strokes), preference)
}
