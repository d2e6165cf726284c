import spantree { EmptyNodes, Gap, Preference, Siblings, Side, Span, Tree }
import ./model { Row, Stroke }
import ./samples { call, node, plain, sentence, tree_of, with_gaps, with_shared_span }

fn describe(tree: Tree<Text>, found: Siblings?) -> Text {
  siblings = found else return "nothing"
  "{siblings.nodes.map(node => copy tree.value(node)).join(" ")} at {siblings.span}"
}

fn snapped(
  start: Int,
  end: Int,
  preference: Preference = plain,
  tree: Tree<Text> = call(),
) -> Text {
  describe(tree, tree.snap(Span.between(start, end), preference))
}

fn covered(
  start: Int,
  end: Int,
  preference: Preference = plain,
  tree: Tree<Text> = call(),
) -> Text {
  describe(tree, tree.covered_by(Span.between(start, end), preference))
}

test "a rough range widens to whole siblings, and loses the gaps at its ends" {
  expect snapped(4, 6) == "a + at 4..6"
  expect snapped(6, 14) == "sum cd at 4..15"
  expect snapped(14, 6) == "sum cd at 4..15"
  expect snapped(11, 16) == "cd at 13..15"
}

test "part of a leaf, a node's exact span and a cursor each snap to one node" {
  expect snapped(1, 2) == "max at 0..3"
  expect snapped(3, 16) == "arguments at 3..16"
  expect snapped(5, 5) == "+ at 5..6"
}

test "a range in a gap goes by the gap preference" {
  expect snapped(11, 12) == "arguments at 3..16"
  expect snapped(11, 12, Preference { ..plain, gap: :previous }) == "sum at 4..7"
  expect snapped(11, 12, Preference { ..plain, gap: each(Gap.next, Gap.nearest) }) == "cd at 13..15"
}

test "the side settles a tie for a range in a gap, which covers nothing" {
  tree = with_gaps()
  (boundary, neighbor) = each((Side.left, "2..5 at 2..5"), (Side.right, "9..14 at 9..14"))
  touching = Preference { ..plain, boundary, gap: :touching }
  nearest = Preference { ..touching, gap: :nearest }
  expect snapped(5, 9, touching, tree) == neighbor
  expect snapped(6, 8, nearest, tree) == neighbor
  expect snapped(6, 8, touching, tree) == "0..20 at 0..20"
  expect covered(5, 9, touching, tree) == "nothing"
  expect covered(6, 8, each(nearest, touching), tree) == "nothing"
}

test "an included empty node counts even at the range's edge" {
  expect snapped(4, 10) == "sum at 4..7"
  expect snapped(4, 10, Preference { ..plain, empty: :include }) == "sum missing at 4..10"
}

test "a range within one sibling leaves out the empty ones at its edge, except at any depth" {
  tree = tree_of(node("file", 0, 20, [node("call", 2, 8), node(")", 8, 8), node(";", 8, 8)]))
  include = Preference { boundary: :right, gap: :touching, empty: :include }
  expect snapped(1, 8, include, tree) == "call ) ; at 2..8"
  expect covered(1, 8, include, tree) == "call ) ; at 2..8"
  expect snapped(2, 8, include, tree) == "call at 2..8"
  expect covered(2, 8, include, tree) == "call at 2..8"
  expect tree.largest_covered_by(Span.between(2, 8), include) == tree.children(tree.root())
}

test "what's outside the root is ignored" {
  expect snapped(-5, 99) == "call at 0..16"
  expect snapped(-5, 1) == "max at 0..3"
  expect snapped(17, 99) == "nothing"
}

test "a range that only meets the root at an end is outside the tree" {
  preference = each(model.every_preference())
  for (start, end) in [(20, 25), (21, 25), (5, 10)] {
    expect snapped(start, end, preference, sentence()) == "nothing"
    expect covered(start, end, preference, sentence()) == "nothing"
  }

  expect snapped(-5, 0, preference) == "nothing"
  expect snapped(16, 99, preference) == "nothing"
}

test "a range with any of the root's text is in the tree" {
  preference = each(model.every_preference())
  expect snapped(19, 25, preference, sentence()) == "last at 16..20"
  expect covered(15, 25, preference, sentence()) == "last at 16..20"
}

test "a cursor at either end of the root is in the tree" {
  right = Preference { boundary: :right, gap: :parent, empty: each(EmptyNodes.all) }
  left = Preference { ..right, boundary: :left }
  expect snapped(20, 20, left, sentence()) == "last at 16..20"
  expect snapped(20, 20, right, sentence()) == "sentence at 10..20"
  expect snapped(10, 10, left, sentence()) == "sentence at 10..20"
  expect snapped(10, 10, right, sentence()) == "first at 10..14"
}

test "a range outside the tree doesn't reach an empty node at the root's end" {
  children = [node("first", 10, 14), node("last", 16, 20), node("missing", 20, 20)]
  tree = tree_of(node("sentence", 10, 20, children))
  preference = each(model.every_preference())
  expect snapped(20, 25, preference, tree) == "nothing"
  expect covered(20, 25, preference, tree) == "nothing"
  expect snapped(20, 20, Preference { ..preference, empty: :include }, tree) == "missing at 20..20"
}

test "an empty root is reached by a range across it or a cursor at it, and not from one side" {
  tree = tree_of(node("blank", 10, 10))
  preference = each(model.every_preference())
  expect snapped(10, 15, preference, tree) == "nothing"
  expect snapped(5, 10, preference, tree) == "nothing"
  expect snapped(5, 15, preference, tree) == "blank at 10..10"
  expect snapped(10, 10, preference, tree) == "blank at 10..10"
}

test "a range covers only the siblings that are wholly inside it" {
  expect covered(4, 16) == "sum cd at 4..15"
  expect covered(6, 16) == "cd at 13..15"
  expect covered(6, 14) == "nothing"
}

test "a range that cuts two siblings covers nothing inside them" {
  expect covered(3, 8) == "sum at 4..7"
  expect covered(2, 8) == "nothing"
}

test "of nodes that share a span, only that very range covers the deepest" {
  tree = with_shared_span()
  expect tree.covered_by(Span.between(6, 10), plain) is some(exact)
    and exact.nodes.map(id => tree.path(id)) == [[0, 0]]
  expect tree.covered_by(Span.between(5, 10), plain) is some(wider)
    and wider.nodes.map(id => tree.path(id)) == [[0]]
}

fn extent(rows: [Row]) -> Span? {
  Span.between(try rows.map(row => row.start).min(), try rows.map(row => row.end).max())
}

fn expect_model_ranges(rows: [Row], preference: Preference) {
  tree = model.real_tree(rows)
  for range in model.every_range(rows) {
    reached = model.snap(rows, range.start, range.end, preference)
    whole = reached.filter(row => range.start <= row.start and row.end <= range.end)
    checks = [(tree.snap(range, preference), reached), (tree.covered_by(range, preference), whole)]
    for (found, expected) in checks {
      expect (found?.nodes else []).map(node => rows[tree.value(node)]) == expected
      expect found?.span == extent(expected)
    }
  }
}

test "every range in every small tree agrees with the model" {
  for rows in model.every_tree(7) {
    for preference in model.every_preference() { expect_model_ranges(rows, preference) }
  }
}

test "snapping a snapped range doesn't move it" (strokes: List<Stroke>, preference: Preference) {
  rows = model.rows_of(strokes)
  tree = model.real_tree(rows)
  for start in 0..=rows[0].end {
    for end in start..=rows[0].end {
      once = try tree.snap(Span { start, end }, preference)
      expect tree.snap(once.span, preference)?.span == once.span
    }
  }
}

test "every range in a generated tree agrees with the model" (
  strokes: List<Stroke>,
  preference: Preference,
) {
  expect_model_ranges(model.rows_of(strokes), preference)
}
