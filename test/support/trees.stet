// The large trees that the scripts in test/ share.

import spantree { Builder, NodeId, Tree }

pub const node_count = 1_000_000

// A node that holds its children, as Tree.of and Tree.fit need.
pub data Nested { number: Int, start: Int, end: Int, children: List<Nested> = [] }

// A row's parent is the place of an earlier row. The first row is the root.
pub data Row { parent: Int = 0, number: Int = 0, start: Int, end: Int }

// Each node's value is its row's number.
pub fn tree_of_rows(rows: [Row]) -> Tree<Int> {
  var builder = Builder<Int>.new(rows[0].number, rows[0].start, rows[0].end)
  var ids: List<NodeId> = [builder.root()]
  for row in rows[1..] {
    ids.push(builder.add(ids[row.parent], row.number, row.start, row.end))
  }

  builder.finish()
}

// Words have two characters, and a space after each.
pub fn word(number: Int) -> Row { Row { number, start: 3 * number, end: 3 * number + 2 } }

// A root that has `node_count` children, and room for as many words. Its own number is -1.
pub fn wide_tree(child: fn(Int) -> Row) -> Tree<Int> {
  root = Row { number: -1, start: 0, end: 3 * node_count }
  tree_of_rows([root] + List.filled_by(node_count, at => child(at)))
}

// Shuffles the numbers below `node_count`.
pub fn scattered(number: Int) -> Int { number * 7919 % node_count }
