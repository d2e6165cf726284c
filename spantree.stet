// Answers position questions over any tree of nested spans: the node under a cursor, the siblings
// that a range covers, and the next larger selection.
//
// Nothing here recurses, so a tree can be as deep as memory allows.

pub module

part drafts, building, fitting, reporting, reading, cursors, ranges, covering, selections

// Each file in rules/ has the terms and lemmas of one rule. A rule may cite another, as snapping
// does for the node at a cursor.
part rules/getters, rules/building, rules/fitting, rules/reporting, rules/reading
part rules/empty_nodes, rules/gaps, rules/one_answer, rules/snapping, rules/covering, rules/growing

// Terms and lemmas that belong to no one rule go in rules/shared/.
part rules/shared/trees, rules/shared/positions, rules/shared/ancestors, rules/shared/order
part rules/shared/searches

import ./spans { around }

pub type Span = spans.Span

// Stands for a node. Use it only with the tree or the builder that it came from.
pub type NodeId { index: Size }

NodeId is Equal

const root_id = NodeId { index: 0 }

// A tree whose spans are known to nest. Each node has a value of the caller's, such as its kind.
pub type Tree<T: Owned> {
  nodes: List<Node>,
  values: List<T>,

  // For each node that has an empty child, its other children, in source order. This isn't a field
  // of Node, since larger nodes would slow every search.
  children_with_text: Map<NodeId, List<NodeId>>,
}
  claim is_linked(@nodes)
  claim every node in @nodes { are_in_order(@nodes, node.children) }
  claim has_true_paths(@nodes)
  claim @values.size == @nodes.size
  claim every at in 0..@nodes.size { lists_children_with_text(@nodes, @children_with_text, at) }

// The root comes first in a tree's list, and every other node comes after its parent.
type Node {
  span: Span,
  parent: NodeId?,

  // Its place among its siblings in the order that the caller gave them, which paths are made of.
  given_index: Size,

  // For claims: the child indexes that lead to it in the caller's own tree.
  path: ProofOnly<List<Int>>,

  // In a Tree these are in source order. In a Builder they're still in the order given.
  children: List<NodeId> = [],
}

// Only an id from another tree can make this panic, as the claims of `never panics` show.
fn look_up<Item>(items: [Item], node: NodeId) -> read Item { items[node.index] }

pub fn Tree.root(self) -> NodeId { root_id }

pub fn Tree.span(self, node: NodeId) -> Span { look_up(@nodes, node).span }

pub fn Tree.value(self, node: NodeId) -> read T { look_up(@values, node) }

pub fn Tree.parent(self, node: NodeId) -> NodeId? { look_up(@nodes, node).parent }

// Returns a node's children in source order. Empty ones at the same offset keep the order given.
pub fn Tree.children(self, node: NodeId) -> [NodeId] { look_up(@nodes, node).children }

// Returns the child indexes that lead from the root to a node in the caller's own tree.
pub fn Tree.path(self, node: NodeId) -> List<Int> {
  claim terminates
  claim if @has(node) { result == @nodes[node.index].path }

  // No other node has that path.
  claim every other: NodeId {
    if @has(node) and @has(other) and other != node { result != @nodes[other.index].path }
  } by {
    if @has(node) and @has(other) { paths_differ(@nodes, node, other) }
  }

  path_to(@nodes, node)
}

fn path_to(nodes: [Node], node: NodeId) -> List<Int> {
  proved require is_linked(nodes), has_true_paths(nodes)

  claim terminates
  claim if node.index < nodes.size { result == nodes[node.index].path }

  var path = List<Int>(), current = node
  while look_up(nodes, current).parent is some(parent) {
    invariant if node.index < nodes.size {
      current.index < nodes.size
        and nodes[current.index].path + path.reversed() == nodes[node.index].path
    }

    decreases current.index

    path.push(look_up(nodes, current).given_index)
    current = parent
  }

  path.reverse()
  path
}
