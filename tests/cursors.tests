import spantree { EmptyNodes, Gap, Preference, Side, Tree }
import ./model { Row, Stroke }
import ./samples { call, node, tree_of, with_gaps }

fn name_at(tree: Tree<Text>, offset: Int, boundary: Side, gap: Gap, empty: EmptyNodes) -> Text? {
  copy tree.value(try tree.node_at(offset, Preference { boundary, gap, empty }))
}

test "inside a leaf, or outside the root, no preference matters" {
  (side, gap, empty) = (each(Side.all), each(Gap.all), each(EmptyNodes.all))
  expect name_at(call(), 14, side, gap, empty) == "cd"
  expect name_at(call(), each(-1, 17), side, gap, empty) is none
}

test "at a boundary between nodes, the side alone decides" {
  (gap, empty) = (each(Gap.all), each(EmptyNodes.all))
  expect name_at(call(), 5, :left, gap, empty) == "a"
  expect name_at(call(), 5, :right, gap, empty) == "+"
}

test "in a gap, the gap preference decides" {
  expect name_at(call(), 9, :right, :parent, :skip) == "arguments"
  expect name_at(call(), 9, :right, :touching, :skip) == "arguments"
  expect name_at(call(), 9, :right, :previous, :skip) == "b"
  expect name_at(call(), 9, :right, :next, :skip) == "cd"
  expect name_at(call(), 9, :right, :nearest, :skip) == "b"
}

test "before the first child or after the last, the parent stands in for a missing neighbor" {
  expect name_at(with_gaps(), 1, :right, :previous, :skip) == "0..20"
  expect name_at(with_gaps(), 1, :right, :next, :skip) == "2..5"
  expect name_at(with_gaps(), 17, :right, :previous, :skip) == "11..12"
  expect name_at(with_gaps(), 17, :right, :next, :skip) == "0..20"
}

test "in the middle of a gap, the side settles the tie" {
  expect name_at(call(), 10, :left, :nearest, :skip) == "b"
  expect name_at(call(), 10, :right, :nearest, :skip) == "cd"
}

test "a cursor just after a word can still find it" {
  expect name_at(call(), 7, :right, :parent, :skip) == "arguments"
  expect name_at(call(), 7, :right, :touching, :skip) == "b"
  expect name_at(call(), 16, :right, :parent, :skip) == "call"
  expect name_at(call(), 16, :right, :touching, :skip) == "arguments"
}

test "an included empty node wins at its offset, and is a neighbor in a gap" {
  expect name_at(call(), 10, each(Side.all), each(Gap.all), :include) == "missing"
  expect name_at(call(), 9, :left, :nearest, :include) == "missing"
}

test "a missing token at the end of a statement is found from either side" {
  first = node("first", 0, 3, [node("x", 0, 3), node("semicolon", 3, 3)])
  tree = tree_of(node("file", 0, 6, [first, node("second", 3, 6)]))
  expect name_at(tree, 3, each(Side.all), :parent, :include) == "semicolon"
  expect name_at(tree, 3, :left, :parent, :skip) == "x"
  expect name_at(tree, 3, :right, :parent, :skip) == "second"
}

test "of several empty nodes at a cursor, the side picks the outermost, at whatever depth" {
  first = node("first", 0, 3, [node("type", 3, 3, [node("name", 3, 3), node("star", 3, 3)])])
  second = node("second", 3, 6, [node("label", 3, 3), node("colon", 3, 3)])
  tree = tree_of(node("file", 0, 6, [second, node("between", 3, 3), first]))
  expect name_at(tree, 3, :left, each(Gap.all), :include) == "name"
  expect name_at(tree, 3, :right, each(Gap.all), :include) == "colon"
}

test "offsets can be as far apart as Ints go" {
  (low, high) = (Int.min_value(), Int.max_value())
  tree = tree_of(node("all", low, high, [node("low", low, low + 1), node("high", high - 1, high)]))
  side = each(Side.all)
  expect name_at(tree, each(low, low + 2, -1), side, :nearest, :include) == "low"
  expect name_at(tree, each(0, high - 2, high), side, :nearest, :include) == "high"
}

fn expect_model_cursors(rows: [Row]) {
  tree = model.real_tree(rows)
  for preference in model.every_preference() {
    for offset in -1..=rows[0].end + 1 {
      found = tree.node_at(offset, preference).map(it => rows[tree.value(it)])
      expect found == model.node_at(rows, offset, preference)
    }
  }
}

test "every cursor in every small tree agrees with the model" {
  for rows in model.every_tree(7) { expect_model_cursors(rows) }
}

test "every cursor in a generated tree agrees with the model" (strokes: List<Stroke>) {
  expect_model_cursors(model.rows_of(strokes))
}
