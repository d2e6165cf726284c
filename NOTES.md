# Notes

## Open questions
- What should shrinking do to a selection that was never grown? SPEC.md only says that it retraces
  the steps, so it does nothing and returns false. It doesn't guess at a child.
- Is it an error to list children out of source order? Some parsers do, as in `a if b else c`, and
  such a tree has only one meaning, so it's accepted.

## Rules that must always hold
1. A tree is accepted exactly when its nodes nest: no span runs backwards, every child is inside its
   parent, and no siblings overlap. Overlapping siblings are rejected with both paths.
2. The node at a cursor is the deepest one there.
3. At a boundary between nodes, the stated preference alone decides. Their sizes, their depths and
   the order that they were given in never do.
4. Snapping a range never cuts a sibling in two, and never leaves out one that the range reaches.
5. Growing a selection always gives a strictly larger range until the root is reached, and skips no
   level on the way.
6. Shrinking retraces the same steps, back to the very range that I started from.
