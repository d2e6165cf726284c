// The order of nodes from left to right, at any depth. None of this is compiled.

part of spantree

// Where the ways from the root to a and to b part, the way to a goes further to that side.
spec fn is_further(nodes: [Node], a: NodeId, b: NodeId, side: Side) -> Bool {
  any above_a: NodeId, above_b: NodeId {
    is_within(nodes, a, above_a)
      and is_within(nodes, b, above_b)
      and is_further_sibling(nodes, above_a, above_b, side)
  }
}

spec fn is_further_sibling(nodes: [Node], a: NodeId, b: NodeId, side: Side) -> Bool {
  a.index < nodes.size
    and b.index < nodes.size
    and nodes[a.index].parent == nodes[b.index].parent
    and match side {
      :left => comes_before(nodes[a.index], nodes[b.index])
      :right => comes_before(nodes[b.index], nodes[a.index])
    }
}

proof fn further_is_inherited(
  nodes: [Node],
  a: NodeId,
  b: NodeId,
  in_a: NodeId,
  in_b: NodeId,
  side: Side,
) {
  require is_further(nodes, a, b, side), is_within(nodes, in_a, a), is_within(nodes, in_b, b)

  claim is_further(nodes, in_a, in_b, side)
}

proof fn further_chains(nodes: [Node], a: NodeId, b: NodeId, c: NodeId, side: Side) {
  require is_linked(nodes), is_further(nodes, a, b, side), is_further(nodes, b, c, side)

  claim is_further(nodes, a, c, side)

  prove every a1: NodeId, b1: NodeId, b2: NodeId, c2: NodeId {
    if is_within(nodes, a, a1)
        and is_within(nodes, b, b1)
        and is_further_sibling(nodes, a1, b1, side)
        and is_within(nodes, b, b2)
        and is_within(nodes, c, c2)
        and is_further_sibling(nodes, b2, c2, side) {
      is_further(nodes, a, c, side)
    }
  } by {
    ancestors_are_in_line(nodes, b, b1, b2)
    within_chains(nodes, a, a1, b2)  // The way to c may leave the way to b first,
    within_chains(nodes, c, c2, b1)  // or the way to a may, or else both leave it at one node.
    prove if b1 == b2 { is_further_sibling(nodes, a1, c2, side) }
  }
}

// The ways to two nodes part in only one place.
proof fn ways_part_once(
  nodes: [Node],
  b: NodeId,
  low_a: NodeId,
  low_b: NodeId,
  high_a: NodeId,
  high_b: NodeId,
) {
  require is_linked(nodes), every node in [low_a, low_b, high_a, high_b] { node.index < nodes.size }
  require nodes[low_a.index].parent == nodes[low_b.index].parent
  require nodes[high_a.index].parent == nodes[high_b.index].parent, high_a != high_b
  require is_within(nodes, b, low_b), is_within(nodes, b, high_b)

  claim if is_within(nodes, low_a, high_a) { low_a == high_a and low_b == high_b }

  within_chains(nodes, b, low_b, high_a)
  siblings_share_nothing(nodes, b, high_a, high_b)
}

proof fn further_goes_one_way(nodes: [Node], a: NodeId, b: NodeId, side: Side) {
  require is_linked(nodes)

  claim not (is_further(nodes, a, b, side) and is_further(nodes, b, a, side))

  prove every a1: NodeId, b1: NodeId, a2: NodeId, b2: NodeId {
    if is_within(nodes, a, a1)
        and is_within(nodes, b, b1)
        and is_further_sibling(nodes, a1, b1, side)
        and is_within(nodes, a, a2)
        and is_within(nodes, b, b2) {
      not is_further_sibling(nodes, b2, a2, side)
    }
  } by {
    ancestors_are_in_line(nodes, a, a1, a2)
    ways_part_once(nodes, b, a1, b1, a2, b2)
    ways_part_once(nodes, b, a2, b2, a1, b1)
  }
}
