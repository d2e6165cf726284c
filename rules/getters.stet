// What a Tree's one-line methods return. None of this is compiled.

part of spantree

// The claims on building say what's stored for each node, and this says that it's what is read
// back. It's a lemma because claims on the methods themselves break the proofs of their callers.
pub proof fn getters_read_what_is_stored(tree: Tree<Int>, node: NodeId) {
  require tree.has(node)

  claim tree.span(node) == tree.nodes[node.index].span
  claim tree.value(node) == tree.values[node.index]
  claim tree.parent(node) == tree.nodes[node.index].parent
  claim tree.children(node) == tree.nodes[node.index].children
  claim (node == tree.root()) == (tree.nodes[node.index].parent is none)
}
