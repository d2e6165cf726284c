// A law about several calls. This file is only here for its proof, and users can't import it.

import ./spantree { Preference, Selection, Span, Tree }

pub type Command = grow(Preference) | shrink

// However growing and shrinking are mixed, each shrink goes back to the range before the latest
// growth that's not yet undone, and does nothing only if there's no such growth.
pub fn shrinking_retraces(tree: Tree<Int>, start: Span, commands: [Command]) -> Bool {
  claim result

  var selection = Selection.new(start), trail = List<Span>()
  for command in commands {
    invariant selection.history() == trail

    before = selection.span
    match command {
      :grow(preference) => if selection.grow(tree, preference) is not none { trail.push(before) }
      :shrink => {
        expected = trail.pop()
        if selection.shrink() != (expected is not none) { return false }
        if selection.span != (expected else before) { return false }
      }
    }
  }

  true
}
