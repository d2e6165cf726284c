// Compares Tree.of with a plain, recursive reading of the caller's own tree.

import spantree { NestingError, NodeId, Offender, Tree }
import ./model { Row, Stroke }
import ./samples { Syntax, node, tree_of }

fn offender(syntax: Syntax, path: [Int]) -> Offender {
  Offender { path, start: syntax.start, end: syntax.end }
}

// Returns every error that would be true of the tree.
fn faults(syntax: Syntax, path: [Int] = []) -> List<NestingError> {
  var found = List<NestingError>()
  if syntax.start > syntax.end { found.push(:backwards(offender(syntax, path))) }
  for i, child in syntax.children {
    named = offender(child, path + [i])
    if child.start < syntax.start or child.end > syntax.end {
      found.push(:outside_parent(named, offender(syntax, path)))
    }

    for j, later in syntax.children {
      if i != j and child.start <= later.start < child.end and child.start < later.end {
        found.push(:overlapping_siblings(named, offender(later, path + [j])))
      }
    }

    found.append(faults(child, path + [i]))
  }

  found
}

fn expect_same_tree(tree: Tree<Text>, id: NodeId, syntax: Syntax, path: [Int]) {
  expect tree.value(id) == syntax.name and tree.path(id) == path
  expect tree.span(id).start == syntax.start and tree.span(id).end == syntax.end

  source_order = List
    .filled_by(syntax.children.size, at => at)
    .sorted_by(at => (syntax.children[at].start, syntax.children[at].end, at))
  expect tree.children(id).size == source_order.size
  for place, child in tree.children(id) {
    expect tree.parent(child) == id
    given = source_order[place]
    expect_same_tree(tree, child, syntax.children[given], path + [given])
  }
}

fn expect_read_or_refused(root: Syntax) {
  tree = tree_of(root) catch e {
    expect faults(root).has(e)
    return
  }

  expect faults(root).is_empty()
  expect_same_tree(tree, tree.root(), root, [])
}

// Each node's children are listed in an order that depends on the seed.
fn shuffled_syntax(rows: [Row], row: Row, seed: u8) -> Syntax {
  children = rows
    .filter(child => child.parent == row.number)
    .sorted_by(child => child.number * Int(seed) % 7)
  node(
    "{row.number}",
    row.start,
    row.end,
    children.map(child => shuffled_syntax(rows, child, seed)),
  )
}

test "every small tree is read or refused rightly, whichever offset is moved by one" {
  for whole in model.every_tree(7) {
    for at in 0..whole.size {
      for (start_moved, end_moved) in [(0, 0), (-1, 0), (1, 0), (0, -1), (0, 1)] {
        var rows = copy whole
        rows[at].start += start_moved
        rows[at].end += end_moved
        for seed in [u8(0), 3, 6] { expect_read_or_refused(shuffled_syntax(rows, rows[0], seed)) }
      }
    }
  }
}

test "a generated tree that nests is read as it was given" (strokes: List<Stroke>, seed: u8) {
  rows = model.rows_of(strokes)
  root = shuffled_syntax(rows, rows[0], seed)
  tree = tree_of(root)
  expect_same_tree(tree, tree.root(), root, [])
}

test "a tree with any offsets at all is read or refused rightly" (root: Syntax) {
  expect_read_or_refused(root)
}

test "many empty siblings at one offset keep the order given" {
  children = List.filled_by(200, at => node("{at}", at * 7 % 3, at * 7 % 3))
  root = node("root", 0, 2, children)
  tree = tree_of(root)
  expect_same_tree(tree, tree.root(), root, [])
}
