// Compares fitting with a slow, plain version of its rule, which calls none of the package.

import random
import spantree { Fitted, FittingBuilder, NodeId }
import ./model { Stroke }
import ./samples { Syntax, fit, node }

// In a list of these, a parent comes before its children, and siblings are in the order given.
data Row { path: List<Int>, start: Int, end: Int }

fn is_below(row: Row, above: Row) -> Bool {
  row.path.size > above.path.size and row.path[..above.path.size] == above.path
}

fn children(rows: [Row], parent: Row) -> List<Int> {
  List
    .filled_by(rows.size, at => at)
    .filter(at => is_below(rows[at], parent) and rows[at].path.size == parent.path.size + 1)
}

// Returns the ends of the smallest range around a node and its reach.
fn wanted(given: [Row], row: Row) -> (Int, Int) {
  var start = row.start, end = row.end
  for below in given.filter(it => is_below(it, row) and it.start < it.end) {
    start = min(start, below.start)
    end = max(end, below.end)
  }

  (start, end)
}

fn inside(offset: Int, parent: Row) -> Int {
  if offset < parent.start {
    parent.start
  } else if offset > parent.end {
    parent.end
  } else {
    offset
  }
}

fn fitted_rows(given: [Row]) -> List<Row> {
  var rows = copy given
  for edit row in rows {
    if row.start > row.end { row.end = row.start }
  }

  (root_start, root_end) = wanted(given, rows[0])
  rows[0] = Row { path: [], start: root_start, end: root_end }
  for at in 0..rows.size { fit_children(edit rows, given, copy rows[at]) }
  rows
}

fn fit_children(edit rows: [Row], given: [Row], parent: Row) {
  for at in children(given, parent) {
    rows[at].start = inside(rows[at].start, parent)
    rows[at].end = inside(rows[at].end, parent)
  }

  order = children(given, parent).sorted_by(at => (rows[at].start, rows[at].end, at))
  for place in 1..order.size {
    previous_end = rows[order[place - 1]].end
    edit row = rows[order[place]]
    if row.start < previous_end { row.start = previous_end }
    if row.end < previous_end { row.end = previous_end }
  }

  for place, at in order {
    (start, end) = wanted(given, rows[at])
    previous_end = order.get(place - 1).map(other => rows[other].end)
    next_start = order.get(place + 1).map(other => rows[other].start)
    edit row = rows[at]
    while row.start != start and row.start != parent.start and row.start != previous_end {
      row.start -= 1
    }

    while row.end != end and row.end != parent.end and row.end != next_start { row.end += 1 }
  }
}

fn nested(rows: [Row], row: Row) -> Syntax {
  node("{row.path}", row.start, row.end, children(rows, row).map(at => nested(rows, rows[at])))
}

// Adds the nodes in the order of the rows, which needn't be the order of their paths.
fn fit_by_builder(rows: [Row]) -> Fitted<Text> {
  var builder = FittingBuilder<Text>.new("[]", rows[0].start, rows[0].end)
  var ids: List<NodeId> = [builder.root()]
  for row in rows[1..] {
    parent = rows.find_last_where(it => is_below(row, it)) else panic("it isn't the root")
    ids.push(builder.add(ids[parent], "{row.path}", row.start, row.end))
  }

  fitted = builder.finish()
  for at, id in ids { expect fitted.tree.path(id) == rows[at].path }
  fitted
}

fn expect_agreement(given: [Row]) {
  expected = fitted_rows(given).sorted_by(row => row.path)
  changed = given.filter(row => not expected.has(row)).sorted_by(row => row.path)
  for fitted in [fit(nested(given, given[0])), fit_by_builder(given)] {
    Fitted { tree, report } = fitted
    var found = List<Row>(), pending: List<NodeId> = [tree.root()]
    while pending.pop() is some(id) {
      expect tree.value(id) == "{tree.path(id)}"
      found.push(Row { path: tree.path(id), start: tree.span(id).start, end: tree.span(id).end })

      below = tree.children(id)
      expect below == below.sorted_by(it => (tree.span(it).start, tree.span(it).end, tree.path(it)))
      pending.extend(below)
    }

    expect found.sorted_by(row => row.path) == expected
    expect changed == report.map(it => {
      Row { path: tree.path(it.node), start: it.given_start, end: it.given_end }
    })
  }
}

// Each addition picks an earlier node as its parent.
fn rows_of(root: (Int, Int), additions: [(Int, Int, Int)]) -> List<Row> {
  var rows: List<Row> = [Row { path: [], start: root.0, end: root.1 }]
  for (pick, start, end) in additions {
    parent = rows[pick % rows.size]
    rows.push(Row { path: parent.path + [children(rows, parent).size], start, end })
  }

  rows
}

test "every tree of three nodes is fitted as the model says" {
  spans = List.filled_by(16, code => (code / 4, code % 4))
  for root in spans {
    for a in spans {
      for b in spans {
        for parent in 0..2 {
          expect_agreement(rows_of(root, [(0, a.0, a.1), (parent, b.0, b.1)]))
        }
      }
    }
  }
}

// Few offsets make for ties, and many leave gaps to widen into.
test "generated trees are fitted as the model says" (seed: u64) {
  var rng = random.new(seed)
  for width in [3, 6, 12, 40] {
    for size in [3, 5, 8, 14, 30] {
      additions =
        List.filled_by(size, at => (rng.below(at + 1), rng.below(width), rng.below(width)))
      expect_agreement(rows_of((rng.below(width), rng.below(width)), additions))
    }
  }
}

test "many siblings that tie are fitted as the model says" {
  expect_agreement(rows_of((1, 5), List.filled_by(200, at => (0, at * 7 % 5, at * 3 % 7))))
}

test "a generated tree that nests is unchanged" (strokes: List<Stroke>) {
  rows = model.rows_of(strokes)
  additions = rows.filter_map(row => row.parent.map(parent => (parent, row.start, row.end)))
  given = rows_of((rows[0].start, rows[0].end), additions)
  expect fitted_rows(given) == given
  expect_agreement(given)
}
