# Notes

## Rules that must always hold
1. Unless I ask for it to be fitted, a tree is accepted exactly when its nodes nest: no span runs
   backwards, every child is inside its parent, and no siblings overlap. Overlapping siblings are
   rejected with both paths.
2. The node at a cursor is the deepest one there. At a boundary between nodes, the stated preference
   alone decides. Their sizes, their depths and the order that they were given in never do. But
   among empty siblings at one offset, the order given is their order in the text, and the
   preference picks an end of it.
3. Snapping a range never cuts a sibling in two, and never leaves out one that the range reaches.
4. The largest nodes that a range covers hold every node that has text and is wholly inside it: each
   is listed, or lies below one that is. No listed node reaches outside the range, is listed twice,
   or lies below another.
5. A range that's outside the tree never snaps to or covers a node. That includes one that only
   meets the root at an end and isn't a cursor, even if there's an empty node there.
6. Wherever a selection starts, each growth gives a strictly larger range that contains the one
   before, until the selection contains the whole root. It skips no level on the way, and one that's
   inside the root grows to exactly a node's span. Shrinking retraces the same steps, back to the
   very range that I started from.
7. Fitting takes any offsets, and always gives a tree that nests, with every node and no others,
   each with the value, parent and path that it was given. No change to a span goes unreported.
8. Fitting spares what's sound. A tree that already nests comes back unchanged. In any tree, if
   neither a node nor any ancestor ran backwards, reached outside its parent or overlapped a
   sibling, its fitted span contains its given span.
9. With any preferences, no question takes time in proportion to the empty siblings that aren't in
   its answer.
10. If my function only does what README.md says never panics and always ends, my claims of that are
    proved and my program is released, with no hints of my own. That holds whichever calls it makes,
    however it brings its tree, and whatever its nodes' values are.

## Other rules
- An empty node strictly inside a sibling overlaps it. One at a sibling's edge doesn't, and nor do
  two at one offset.
- Only one fault of a tree is reported. A node that runs backwards or reaches outside its parent is
  reported ahead of any overlap.
- A range across an empty root snaps as the cursor there does.
- Nodes that share a span are one step of growth, which returns the deepest of them. But a cursor
  that points past the root's edge grows to the root itself, unless the gap preference names a
  child.
