// What a Builder and a FittingBuilder have in common.

part of spantree

// The nodes that have been added so far, linked into a tree. Their spans needn't nest.
type Draft<T: Owned> { nodes: List<Node>, values: List<T> }
  claim forms_a_tree(@nodes)
  claim every node in @nodes { are_in_given_order(@nodes, node.children) }
  claim has_true_paths(@nodes)
  claim @values.size == @nodes.size

fn Draft.new(take value: T, span: Span) -> Draft<T> {
  root = Node { span, parent: none, given_index: 0, path: proof_only([]) }
  Draft { nodes: [root], values: [value] }
}

fn Draft.add(edit self, parent: NodeId, take value: T, span: Span) -> NodeId {
  require parent.index < @nodes.size

  claim adds_a_child(self, old self, parent, result, value, span)

  @values.push(value)
  given_index = @nodes[parent.index].children.size
  spec path = @nodes[parent.index].path + [given_index]
  @nodes.push(Node { span, parent, given_index, path: proof_only(path) })
  child = NodeId { index: @nodes.size - 1 }
  @nodes[parent.index].children.push(child)
  child
}
