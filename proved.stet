// Laws about several calls. This file is only here for its proofs, and users can't import it.
//
// A generic function that nothing in the package calls is only proved for a sample type, with a
// caveat that users see. So each one needs a caller here.

import ./spantree { Builder, Fitted, FittingBuilder, NodeId, Preference, Selection, Span, Tree }

// A node that's added to the root is read back from the finished tree just as it was given.
pub fn keeps_what_was_added(take builder: Builder<Int>, value: Int, span: Span) -> Bool {
  claim if succeeds { result }

  var growing = builder
  parent = growing.root()
  node = growing.add(parent, value, span.start, span.end)
  tree = growing.finish()
  tree.span(node) == span
    and tree.value(node) == value
    and parent == tree.root()
    and tree.parent(node) == parent
    and tree.parent(parent) is none
    and tree.children(parent).has(node)
    and tree.path(node).size == 1
}

// Whatever its offsets, a node that's added to the root is there in the fitted tree.
pub fn fitting_keeps_what_was_added(
  take builder: FittingBuilder<Int>,
  value: Int,
  start: Int,
  end: Int,
) -> Bool {
  claim never panics
  claim result

  var growing = builder
  parent = growing.root()
  node = growing.add(parent, value, start, end)
  tree = growing.finish().tree
  tree.value(node) == value
    and parent == tree.root()
    and tree.parent(node) == parent
    and tree.span(parent).contains(tree.span(node))
}

// What a range covers is inside both the range and what it snaps to.
pub fn covering_narrows(tree: Tree<Int>, range: Span, preference: Preference) -> Bool {
  claim result

  covered = tree.covered_by(range, preference) else return true
  snapped = tree.snap(range, preference) else return false
  range.contains(covered.span) and snapped.span.contains(covered.span)
}

// A tree's own nodes can always be read, so only an id from another tree can cause a panic.
pub fn answers_can_be_read(tree: Tree<Int>, range: Span, preference: Preference) {
  claim never panics

  var answers: List<NodeId> = [tree.root()]
  if tree.node_at(range.start, preference) is some(node) { answers.push(node) }
  if tree.next_larger(range, preference) is some(node) { answers.push(node) }
  if tree.snap(range, preference) is some(found) { answers.extend(found.nodes) }
  if tree.covered_by(range, preference) is some(found) { answers.extend(found.nodes) }
  answers.extend(tree.largest_covered_by(range, preference))
  for node in answers {
    _ = (tree.span(node), tree.value(node), tree.path(node))
    if tree.parent(node) is some(parent) { _ = tree.span(parent) }
    for child in tree.children(node) { _ = tree.span(child) }
  }
}

// Wherever a selection starts, it never gets stuck short of the root or loses what was selected.
pub fn growing_reaches_the_root(tree: Tree<Int>, start: Span, preference: Preference) -> Bool {
  claim terminates
  claim result

  whole = tree.span(tree.root())
  var selection = Selection.new(start)
  while selection.grow(tree, preference) is not none {
    decreases max(selection.span.start - whole.start, 0) + max(whole.end - selection.span.end, 0)
  }

  selection.span.contains(start) and selection.span.contains(whole)
}

pub type Command = grow(Preference) | shrink

// However growing and shrinking are mixed, each shrink goes back to the range before the latest
// growth that's not yet undone, and does nothing only if there's no such growth.
pub fn shrinking_retraces(tree: Tree<Int>, start: Span, commands: [Command]) -> Bool {
  claim result

  var selection = Selection.new(start), trail = List<Span>()
  for command in commands {
    invariant selection.history() == trail

    before = selection.span
    match command {
      :grow(preference) => if selection.grow(tree, preference) is not none { trail.push(before) }
      :shrink => {
        expected = trail.pop()
        if selection.shrink() != (expected is not none) { return false }
        if selection.span != (expected else before) { return false }
      }
    }
  }

  true
}

pub data Syntax { kind: Text, start: Int, end: Int, children: List<Syntax> }

// Reads a tree as README.md does, so that Tree.of's claims are proved for a real type and
// functions.
pub fn read_syntax(root: Syntax) -> Tree<Text> {
  Tree<Text>.of(root, it => (it.start, it.end), it => it.children, it => it.kind)
}

// The same for Tree.fit.
pub fn fit_syntax(root: Syntax) -> Fitted<Text> {
  Tree<Text>.fit(root, it => (it.start, it.end), it => it.children, it => it.kind)
}
