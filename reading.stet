// The walk that copies a caller's tree into a builder, for both Tree.of and Tree.fit.

part of spantree

// What the walk needs of a builder: its `new` and its `add`. The walk is proved for any Collector,
// so the members restate the parts of the builders' claims that it relies on.
trait Collector<T: Owned>: Owned {
  type Failure

  start_with(take value: T, start: Int, end: Int) -> Self fails Self.Failure
    claim if succeeds {
      identical(result.collected().values, [value]) and result.offsets() == [Offsets { start, end }]
    }
    claim if fails failure and Self.as_error(failure) is some(error) {
      start > end and error == :backwards(Offender { path: [], start, end })
    }

  collect(edit self, parent: NodeId, take value: T, start: Int, end: Int) -> NodeId
    fails Self.Failure
    claim if succeeds {
      adds_a_child(@collected(), old @collected(), parent, result, value, forwards(start, end))
        and @offsets() == old @offsets() + [Offsets { start, end }]
    }
    claim if fails failure and Self.as_error(failure) is some(error) {
      (old @collected()).nodes.get(parent.index) is some(above)
        and reports_bad_child(error, above, start, end)
    }

  spec collected(self) -> Draft<T>

  // The offsets that each of those nodes was given.
  spec offsets(self) -> [Offsets]

  // A claim can't look inside a Failure by itself.
  spec as_error(_failure: Self.Failure) -> NestingError? { none }
}

// Returns a builder that has been given each of the caller's nodes.
//
// It starts the builder itself so that it needs no `proved require`. A program whose functions have
// effects couldn't prove one, and so couldn't be released.
fn read_nodes<B: Collector<T>, T: Owned, Source>(
  root: Source,
  span_of: fn(Source) -> (Int, Int),
  children_of: fn(Source) -> [Source],
  value_of: fn(Source) -> T,
) -> B fails B.Failure {
  claim if succeeds {
    draft = result.collected()
    are_copied(draft.nodes, draft.values, result.offsets(), root, span_of, children_of, value_of)
      and every node in draft.nodes { has_all_children(node, root, children_of) }
  }

  claim if fails failure and B.as_error(failure) is some(error) {
    is_true_fault(error, root, span_of, children_of)
  }

  (root_start, root_end) = span_of(root)
  var builder = B.start_with(value_of(root), root_start, root_end)
  var pending: List<(NodeId, [Source])> = [(root_id, children_of(root))]
  while pending.pop() is some((parent, children)) {
    spec nodes = builder.collected().nodes
    spec values = builder.collected().values

    invariant are_copied(nodes, values, builder.offsets(), root, span_of, children_of, value_of)
    invariant are_waiting(pending, nodes, root, children_of)
    invariant none_forgotten(pending, nodes, root, children_of, current: none)

    for done, child in children {
      spec so_far = builder.collected().nodes
      spec kept = builder.collected().values

      // This loop changes the builder too, so its proof has to repeat the outer one's invariants.
      invariant are_copied(so_far, kept, builder.offsets(), root, span_of, children_of, value_of)
      invariant are_waiting(pending, so_far, root, children_of)
      invariant none_forgotten(pending, so_far, root, children_of, current: parent)
      invariant is_being_read(parent, children, done, so_far, root, children_of)
      invariant every entry in pending { entry.0 != parent }

      (start, end) = span_of(child)
      node = builder.collect(parent, value_of(child), start, end)
      pending.push((node, children_of(child)))
    }
  }

  builder
}

Builder<T: Owned> is Collector<T> {
  fn start_with(take value: T, start: Int, end: Int) -> Builder<T> fails NestingError {
    Builder<T>.new(value, start, end)
  }

  fn collect(edit self, parent: NodeId, take value: T, start: Int, end: Int) -> NodeId
      fails NestingError {
    @add(parent, value, start, end)
  }

  spec fn collected(self) -> Draft<T> { @draft }
  spec fn offsets(self) -> [Offsets] { offsets_of(@draft.nodes) }
  spec fn as_error(failure: NestingError) -> NestingError? { failure }
}

FittingBuilder<T: Owned> is Collector<T> {
  fn start_with(take value: T, start: Int, end: Int) -> FittingBuilder<T> {
    FittingBuilder<T>.new(value, start, end)
  }

  fn collect(edit self, parent: NodeId, take value: T, start: Int, end: Int) -> NodeId {
    @add(parent, value, start, end)
  }

  spec fn collected(self) -> Draft<T> { @draft }
  spec fn offsets(self) -> [Offsets] { @given }
}
