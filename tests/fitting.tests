import random
import spantree { Fitted, FittingBuilder, NodeId, Offender, Preference, Selection, Span, Tree }
import ./fitting_model { Entry, child_places, entries_of, fitted_entries, is_below }
import ./model { Stroke }
import ./samples { Syntax, at, fit, node, plain, tree_of }

const left = Preference { boundary: :left, gap: :parent, empty: :include }
const right = Preference { ..left, boundary: :right }

fn add_children(edit builder: FittingBuilder<Text>, parent: NodeId, syntax: Syntax) {
  for child in syntax.children {
    id = builder.add(parent, child.name, child.start, child.end)
    add_children(edit builder, id, child)
  }
}

fn fit_by_builder(root: Syntax) -> Fitted<Text> {
  var builder = FittingBuilder<Text>.new(root.name, root.start, root.end)
  add_children(edit builder, builder.root(), root)
  builder.finish()
}

// Reads a tree back, with its children in the order given.
fn syntax_of_tree(tree: Tree<Text>, id: NodeId) -> Syntax {
  children = tree.children(id).sorted_by(child => tree.path(child))
  at(tree.span(id).start, tree.span(id).end, children.map(child => syntax_of_tree(tree, child)))
}

// Tries both ways of bringing a tree. The fitted spans are given again too, and then mustn't move.
fn expect_fit(given: Syntax, expected: Syntax, changed: [List<Int>]) {
  expect_result(fit(given), expected, changed)
  expect_result(fit(expected), expected, changed: [])
  expect_result(fit_by_builder(given), expected, changed)
  expect_result(fit_by_builder(expected), expected, changed: [])
}

fn expect_result(fitted: Fitted<Text>, expected: Syntax, changed: [List<Int>]) {
  Fitted { tree, report } = fitted
  expect syntax_of_tree(tree, tree.root()) == expected
  expect report.map(change => tree.path(change.node)) == changed
  for change in report {
    expect "{change.given_start}..{change.given_end}" == tree.value(change.node)
  }
}

test "a function widens to take in its decorator" {
  given = at(0, 30, [at(0, 8), at(16, 30, [at(25, 30), at(10, 15)])])
  expect_fit(given, at(0, 30, [at(0, 8), at(10, 30, [at(25, 30), at(10, 15)])]), changed: [[1]])

  tree = each(fit(given), fit_by_builder(given)).tree
  expect tree.node_at(12, right) is some(found) and tree.path(found) == [1, 1]

  var selection = Selection.new(Span.at(12)), steps = List<Text>()
  while selection.grow(tree, right) is not none { steps.push("{selection.span}") }
  expect steps == ["10..15", "10..30", "0..30"]

  expect tree_of(given) fails :outside_parent(
    Offender { path: [1, 1], start: 10, end: 15 },
    Offender { path: [1], start: 16, end: 30 },
  )
}

test "a descendant widens every node above it, through an empty one" {
  given = at(10, 20, [at(12, 18, [at(15, 15, [at(4, 25)])])])
  expect_fit(given, at(4, 25, [at(4, 25, [at(4, 25, [at(4, 25)])])]), changed: [[], [0], [0, 0]])
}

test "the earlier sibling keeps shared text, and those left empty go in the order given" {
  given = at(0, 20, [at(8, 14, [at(8, 12)]), at(0, 10), at(2, 5, [at(3, 4)]), at(0, 10)])
  expected = at(0, 20, [at(10, 14, [at(10, 12)]), at(0, 10), at(10, 10, [at(10, 10)]), at(10, 10)])
  expect_fit(given, expected, changed: [[0], [0, 0], [2], [2, 0], [3]])

  tree = each(fit(given), fit_by_builder(given)).tree
  expect tree.children(tree.root()).map(child => tree.path(child)[0]) == [1, 2, 3, 0]
  expect tree.node_at(10, left) is some(first) and tree.path(first) == [2, 0]
  expect tree.node_at(10, right) is some(last) and tree.path(last) == [3]
}

fn path_at(given: Syntax, offset: Int) -> List<Int>? {
  tree = fit(given).tree
  tree.path(try tree.node_at(offset, Preference { boundary: :right, gap: :touching, empty: :skip }))
}

test "a name inside its signature loses its text, unless the signature is trimmed" {
  given = at(0, 14, [at(5, 6), at(0, 11), at(12, 14)])
  expect_fit(given, at(0, 14, [at(11, 11), at(0, 11), at(12, 14)]), changed: [[0]])
  expect path_at(given, 5) == [1]

  trimmed = at(0, 14, [at(5, 6), at(6, 11), at(12, 14)])
  expect_fit(trimmed, trimmed, changed: [])
  expect path_at(trimmed, 5) == [0]
}

test "a wrapper at 0..0 empties its children, but one at its first child's start keeps them" {
  children: List<Syntax> = [at(10, 15), at(16, 30)]
  given = at(0, 30, [at(0, 8), at(0, 0, children)])
  emptied = at(0, 30, [at(0, 8), at(0, 0, [at(0, 0), at(0, 0)])])
  expect_fit(given, emptied, changed: [[1, 0], [1, 1]])
  expect path_at(given, 12) == []

  placed = at(0, 30, [at(0, 8), at(10, 10, children)])
  expect_fit(placed, at(0, 30, [at(0, 8), at(10, 30, children)]), changed: [[1]])
  expect path_at(placed, 12) == [1, 0]
}

test "widening stops at the previous sibling" {
  given = at(0, 20, [at(0, 6), at(10, 14, [at(4, 8), at(1, 3)])])
  expected = at(0, 20, [at(0, 6), at(6, 14, [at(6, 8), at(6, 6)])])
  expect_fit(given, expected, changed: [[1], [1, 0], [1, 1]])
}

test "the earlier sibling widens first" {
  given = at(0, 20, [at(0, 5, [at(3, 12)]), at(15, 20, [at(8, 17)])])
  expected = at(0, 20, [at(0, 12, [at(3, 12)]), at(12, 20, [at(12, 17)])])
  expect_fit(given, expected, changed: [[0], [1], [1, 0]])
}

test "an empty sibling stops widening like any other" {
  given = at(0, 20, [at(0, 5, [at(3, 12)]), at(15, 20, [at(8, 17)]), at(7, 7)])
  expected = at(0, 20, [at(0, 7, [at(3, 7)]), at(8, 20, [at(8, 17)]), at(7, 7)])
  expect_fit(given, expected, changed: [[0], [0, 0], [1]])
}

test "backwards and empty nodes are moved, and widen nothing" {
  given = at(10, 20, [at(10, 14), at(16, 14), at(-1, -1), at(12, 12)])
  expected = at(10, 20, [at(10, 14), at(16, 16), at(10, 10), at(14, 14)])
  expect_fit(given, expected, changed: [[1], [2], [3]])
  expect_fit(at(9, 3), at(9, 9), changed: [[]])
}

test "a backwards node widens to its children, and is reported as it was given" {
  children: List<Syntax> = [at(6, 9), at(11, 15)]
  given = at(0, 20, [at(0, 4), at(15, 6, children)])
  expect_fit(given, at(0, 20, [at(0, 4), at(6, 15, children)]), changed: [[1]])

  Fitted { tree, report } = each(fit(given), fit_by_builder(given))
  expect report.map(change => (change.given_start, change.given_end)) == [(15, 6)]
  expect tree.node_at(10, plain) is some(found) and tree.path(found) == [1]
}

test "a tree that nests is unchanged" {
  given = at(0, 8, [at(5, 7), at(2, 2), at(0, 2), at(2, 2)])
  expect_fit(given, given, changed: [])
}

test "the root widens to the least and greatest offsets" {
  (least, greatest) = (Int.min_value(), Int.max_value())
  expect_fit(at(0, 1, [at(least, greatest)]), at(least, greatest, [at(least, greatest)]), changed: [
    [],
  ])
}

test "a fitting builder's ids work in the fitted tree" {
  var builder = FittingBuilder<Text>.new("file", 0, 30)
  function = builder.add(builder.root(), "function", 16, 30)
  header = builder.add(builder.root(), "header", 0, 8)
  decorator = builder.add(function, "decorator", 10, 15)
  tree = builder.finish().tree

  expect tree.value(function) == "function" and tree.span(function) == Span.between(10, 30)
  expect tree.children(tree.root()) == [header, function]
  expect tree.parent(decorator) == function and tree.path(decorator) == [0, 0]
}

fn syntax_of_entries(entries: [Entry], entry: Entry) -> Syntax {
  node(
    "{entry.path}",
    entry.start,
    entry.end,
    child_places(entries, entry).map(at => syntax_of_entries(entries, entries[at])),
  )
}

// Adds the nodes in the order of the entries, which needn't be the order of their paths.
fn fit_in_listed_order(entries: [Entry]) -> Fitted<Text> {
  var builder = FittingBuilder<Text>.new("[]", entries[0].start, entries[0].end)
  var ids: List<NodeId> = [builder.root()]
  for entry in entries[1..] {
    parent = entries.find_last_where(it => is_below(entry, it)) else panic("it isn't the root")
    ids.push(builder.add(ids[parent], "{entry.path}", entry.start, entry.end))
  }

  fitted = builder.finish()
  for at, id in ids { expect fitted.tree.path(id) == entries[at].path }
  fitted
}

fn expect_model_fit(given: [Entry]) {
  expected = fitted_entries(given).sorted_by(entry => entry.path)
  changed = given.filter(entry => not expected.has(entry)).sorted_by(entry => entry.path)
  for fitted in [fit(syntax_of_entries(given, given[0])), fit_in_listed_order(given)] {
    Fitted { tree, report } = fitted
    var found = List<Entry>(), pending: List<NodeId> = [tree.root()]
    while pending.pop() is some(id) {
      expect tree.value(id) == "{tree.path(id)}"
      found.push(Entry { path: tree.path(id), start: tree.span(id).start, end: tree.span(id).end })

      below = tree.children(id)
      expect below == below.sorted_by(it => (tree.span(it).start, tree.span(it).end, tree.path(it)))
      pending.extend(below)
    }

    expect found.sorted_by(entry => entry.path) == expected
    expect changed == report.map(it => {
      Entry { path: tree.path(it.node), start: it.given_start, end: it.given_end }
    })
  }
}

test "every tree of three nodes is fitted as the model says" {
  spans = List.filled_by(16, code => (code / 4, code % 4))
  for root in spans {
    for a in spans {
      for b in spans {
        for parent in 0..2 {
          expect_model_fit(entries_of(root, [(0, a.0, a.1), (parent, b.0, b.1)]))
        }
      }
    }
  }
}

// Few offsets make for ties, and many leave gaps to widen into.
test "generated trees are fitted as the model says" (seed: u64) {
  var rng = random.new(seed)
  for width in [3, 6, 12, 40] {
    for size in [3, 5, 8, 14, 30] {
      additions =
        List.filled_by(size, at => (rng.below(at + 1), rng.below(width), rng.below(width)))
      expect_model_fit(entries_of((rng.below(width), rng.below(width)), additions))
    }
  }
}

test "many siblings that tie are fitted as the model says" {
  expect_model_fit(entries_of((1, 5), List.filled_by(200, at => (0, at * 7 % 5, at * 3 % 7))))
}

test "a generated tree that nests is unchanged" (strokes: List<Stroke>) {
  rows = model.rows_of(strokes)
  additions = rows.filter_map(row => row.parent.map(parent => (parent, row.start, row.end)))
  given = entries_of((rows[0].start, rows[0].end), additions)
  expect fitted_entries(given) == given
  expect_model_fit(given)
}
