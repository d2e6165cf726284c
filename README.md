# spantree

Answers position questions over any tree of nested spans: the node under a cursor, the siblings
that a range covers, and the next larger selection. It's for editors and annotation tools.

Add it to your project with `stet add DIR local/spantree`, where DIR is this folder.

```stet
import local/spantree { Preference, Selection, Span, Tree }

// Your parser's own type.
data Syntax { kind: Text, start: Int, end: Int, children: List<Syntax> = [] }

fn main() {
  // ab + cd;
  parsed = Syntax { kind: "statement", start: 0, end: 8, children: [
    Syntax { kind: "name", start: 0, end: 2 },
    Syntax { kind: "plus", start: 3, end: 4 },
    Syntax { kind: "name", start: 5, end: 7 },
  ] }

  // This fails with a NestingError unless the spans nest.
  tree = Tree<Text>.of(parsed, it => (it.start, it.end), it => it.children, it => it.kind)
  preference = Preference { boundary: :right, gap: :touching, empty: :skip }

  if tree.node_at(4, preference) is some(node) {
    Console.print("{tree.value(node)} {tree.path(node)}")  // plus [1]
  }

  if tree.snap(Span.between(1, 5), preference) is some(siblings) {
    Console.print("{siblings.span}")  // 0..4
  }

  var selection = Selection.new(Span.at(6))
  while selection.grow(tree, preference) is not none {
    Console.print("{selection.span}")  // 5..7, and then 0..8
  }

  while selection.shrink() { Console.print("{selection.span}") }  // 5..7, and then 6..6
}
```

demo/main.stet is a longer example, with a node left by error recovery.

## Bringing a tree
Offsets are Ints in any unit, and a span doesn't include its end. Give the root the whole text's
span, since nothing is found outside it. Children can come in any order.

`Tree.of` reads nodes that hold their children. For an arena, or rows that name their parents, use
a Builder:

```stet
var builder = Builder<Text>.new("sentence", 0, 11)
_ = builder.add(builder.root(), "subject", 0, 6)  // This returns the new node's id.
_ = builder.add(builder.root(), "verb", 4, 11)
_ = builder.finish() catch e {
  Console.print("{e}")  // siblings [0] at 0..6 and [1] at 4..11 overlap
}
```

A `NestingError` is `backwards`, `outside_parent` or `overlapping_siblings`, and has the path and
offsets of each node at fault. A path is the child indexes that lead to a node in your own tree.

## Asking
| Call | What it gives |
|-|-|
| `tree.node_at(offset, preference)` | The deepest node at a cursor. |
| `tree.snap(range, preference)` | The whole siblings that a range reaches, and their span. |
| `tree.covered_by(range, preference)` | Just those of them that are wholly inside the range. |
| `tree.next_larger(range, preference)` | The smallest node that contains the range and is larger. |
| `selection.grow(tree, preference)` | That node, which it selects, or none once the root is selected. |
| `selection.shrink()` | Whether there was a growth to undo. |
| `tree.value(node)`, `span`, `path`, `parent`, `children` | What's known of a node. |

A `NodeId` only means something to the tree that it came from. In another it names some other node,
or panics.

A query does a few binary searches at each level, and steps through the siblings that it returns
and any empty ones beside it. Among a million siblings, that's about a microsecond. There's no
limit on depth.

## Preferences
| Field | Case | What it chooses |
|-|-|-|
| `boundary` | `:left`, `:right` | The node that has the character on that side of the cursor. |
| `gap` | `:parent` | Where no child has that character, the parent. |
| | `:touching` | A child that starts or ends right there, as after a word that was just typed. |
| | `:previous`, `:next` | The child before or after the gap. |
| | `:nearest` | The closer of those two. `boundary` settles a tie. |
| `empty` | `:skip` | Never an empty node, unless it's the root. |
| | `:include` | An empty node at the cursor, ahead of any other. Of several, `boundary` picks the leftmost or rightmost. They also count in gaps and ranges. |

If `gap` finds no such child, the answer is the parent. If it finds one, a cursor goes on down
inside it by the same rule.

## What's proved
These hold for every call that returns. The proofs are checked for trees of Int and of Text.
- A Builder accepts a tree exactly when no span runs backwards, every child is inside its parent
  and no siblings overlap. Every Tree nests in that way.
- `node_at` finds a node exactly when the offset is in the root. Unless an included empty node
  wins, the answer is at or below every node that has the character on the preferred side. With
  `:parent` and `:skip`, it's the deepest of those, or the root if there are none.
- `snap` answers exactly when the range touches the root. It gives whole siblings in order, and
  leaves out no sibling of theirs that shares text with the range. What `covered_by` gives is whole
  siblings inside the range.
- A selection inside the root grows to a strictly larger range, until it's the root's span. It
  skips no larger node around the selected text, or around the character that a cursor points at.
- Each shrink goes back to the range before the latest growth that's not yet undone.

## What's only tested
- The choice in a gap or among empty nodes, the level that `snap` works at, and that `covered_by`
  misses nothing. Every query is compared with a plain model, on all small trees and on generated
  ones.
- `Tree.of`, nodes' values and paths, and what an error says.
- That calls end and don't panic, including on trees a million nodes wide or deep.

A Span's start is checked at run time to be no greater than its end. `Span.between` takes its ends
in either order.
