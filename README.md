# spantree

This package answers position questions over any tree of nested spans, such as a parser's. It's for
editors and annotation tools. It finds the node under a cursor and the siblings that a range covers,
and it grows and shrinks a selection by the tree's structure.

Add it to your project with `stet add DIR local/spantree`, where DIR is this folder. Then make a
`Tree` from your own nodes, say in a `Preference` how to settle the doubtful cases, and ask.

```stet
import local/spantree { Preference, Selection, Span, Tree }

// Your parser's own type.
data Syntax { kind: Text, start: Int, end: Int, children: List<Syntax> = [] }

fn main() {
  // ab + cd;
  parsed = Syntax { kind: "statement", start: 0, end: 8, children: [
    Syntax { kind: "name", start: 0, end: 2 },
    Syntax { kind: "plus", start: 3, end: 4 },
    Syntax { kind: "name", start: 5, end: 7 },
  ] }

  // This fails with a NestingError unless the spans nest.
  tree = Tree<Text>.of(parsed, it => (it.start, it.end), it => it.children, it => it.kind)
  preference = Preference { boundary: :right, gap: :touching, empty: :skip }

  if tree.node_at(4, preference) is some(node) {
    Console.print("{tree.value(node)} {tree.path(node)}")  // plus [1]
  }

  if tree.snap(Span.between(1, 5), preference) is some(siblings) {
    Console.print("{siblings.span}")  // 0..4
  }

  var selection = Selection.new(Span.at(6))
  while selection.grow(tree, preference) is not none {
    Console.print("{selection.span}")  // 5..7, and then 0..8
  }

  while selection.shrink() { Console.print("{selection.span}") }  // 5..7, and then 6..6
}
```

Offsets are Ints in any unit, and a span doesn't include its end. The root needn't span the whole
text, but no node is found outside it. Children can come in any order. A node's *path* is the child
indexes that lead to it in your own tree.

demo/main.stet is a longer example, with a node left by error recovery. If `Tree.of` can't read your
nodes, see [Bringing a tree](#bringing-a-tree). If it refuses their spans, you can
[fit them](#fitting-a-tree-whose-spans-dont-nest).

## Asking
| Call | What it gives |
|-|-|
| `tree.node_at(offset, preference)` | The deepest node at a cursor, or none outside the root. |
| `tree.snap(range, preference)` | The whole siblings that a range reaches, and their span. |
| `tree.covered_by(range, preference)` | Just those of them that are wholly inside the range. It doesn't look inside one that the range cuts. |
| `tree.largest_covered_by(range, preference)` | A list of the largest nodes that are wholly inside the range, at any depth. |
| `tree.next_larger(range, preference)` | The smallest node that contains the range and is larger. For a cursor, the preferences choose the way. |
| `selection.grow(tree, preference)` | That node, which it selects, or the root from outside it. None once the selection contains the root. |
| `selection.shrink()` | Whether there was a growth to undo. If there wasn't, it does nothing. |
| `tree.value(node)`, `span`, `path`, `parent`, `children` | What's known of a node. |

`snap` ignores the part of a range that's outside the root, and looks at the deepest node around the
rest. It gives that node if the range is exactly its span, and otherwise the children that the range
reaches. If there are none, as in a leaf or a gap, it gives the child that the gap preference names,
or else the node itself. A cursor snaps to the node at it.

Use `covered_by` when you need one run of siblings and its span, as to move or extract them. Use
`largest_covered_by` when you want every whole node in a marked passage, as to annotate or highlight
them. In `f(a+b, cd); g(x)`, a drag from before `a` to after `g` cuts both calls, so `covered_by`
gives none, but `largest_covered_by` gives `a+b`, `cd` and `g`.

`largest_covered_by` lists each node that's wholly inside the range, unless its parent is too. They
come in the text's order, and the list is empty if there are none. Included empty nodes count at
either end of the range and at a cursor, even inside a node that the range only touches. The
`boundary` and `gap` preferences make no difference to it.

Of nested nodes that share a span, `largest_covered_by` always gives the outermost. `covered_by`
gives the deepest only when the range's part in the root is exactly that span.

A range is outside the tree if it ends at or before the root's start, or starts at or after its end.
It reaches no node, not even an empty one at that end, so `snap` and `covered_by` give none, and
`largest_covered_by` gives an empty list. The one exception is a cursor at either end of the root,
which is inside.

`grow` and `next_larger` differ for a range that's partly or wholly outside the root. No node
contains it, so `next_larger` gives none. But unless it contains the root already, `grow` selects
the smallest range that contains them both, and returns the root. With a root at 10..20, 5..12 grows
to 5..20, so read what's selected from `selection.span` and not from the node.

A `NodeId` only means something to the tree that it came from. Trees have no stamp, so in another it
names some other node, or panics. Drop your ids when you parse the text again.

## Preferences
| Field | Case | What it chooses |
|-|-|-|
| `boundary` | `:left`, `:right` | The node that has the character on that side of the cursor. |
| `gap` | `:parent` | Where no child has that character, the parent. |
| | `:touching` | A child that starts or ends right there, as after a word that was just typed. |
| | `:previous`, `:next` | The child before or after the gap. |
| | `:nearest` | The closer of those two. `boundary` settles a tie. |
| `empty` | `:skip` | Never an empty node, unless it's the root. |
| | `:include` | An empty node at the cursor, ahead of any other. Of several, `boundary` picks the leftmost or rightmost. They also count in gaps, and in ranges apart from the case below. |

If `gap` finds no such child, the answer is the parent. If it finds one, a cursor goes on down
inside it by the same rule. Growth always skips empty nodes, so a missing token can't draw it past
the word at the cursor.

**Included empty nodes don't always count in a range.** A range that has text and lies within one
sibling is snapped within that sibling. So `snap` leaves out the empty siblings at its edge, and
`covered_by` misses them too. With a statement at 2..8 and its missing `;` beside it at 8..8, they
give both nodes for 1..8, but only the statement for 2..8. `largest_covered_by` does list such
nodes, and gives both for either range.

## Bringing a tree
`Tree.of` takes your root, and functions that give a node's offsets, its children and the value to
keep. It has to be given a tree, and takes no limit on nodes: a cycle uses up memory, and a node
that's listed twice is copied twice.

`Tree.of` and `Tree.fit` need children that are stored in a list, so a filtered or computed list
needs a builder. So do an arena, and rows that name their parents.

```stet
var builder = Builder<Text>.new("sentence", 0, 11)
_ = builder.add(builder.root(), "subject", 0, 6)  // This returns the new node's id.
_ = builder.add(builder.root(), "verb", 4, 11)
_ = builder.finish() catch e {
  Console.print("{e}")  // siblings [0] at 0..6 and [1] at 4..11 overlap
}
```

A `NestingError` is `backwards`, `outside_parent` or `overlapping_siblings`, and has the path and
offsets of each node at fault. Those are whole paths, so a refusal takes time for its depth.

## Fitting a tree whose spans don't nest
A real parser's spans often don't nest. `Tree.fit` takes the same arguments as `Tree.of`, and a
`FittingBuilder` has the same calls as a `Builder`, but they take any offsets and refuse none. They
give a `Fitted`, which has an ordinary `tree` and a `report`. Only spans change.

```stet
// The decorator lies before its function.
parsed = Syntax { kind: "file", start: 0, end: 30, children: [
  Syntax { kind: "import", start: 0, end: 8 },
  Syntax { kind: "function", start: 16, end: 30, children: [
    Syntax { kind: "body", start: 25, end: 30 },
    Syntax { kind: "decorator", start: 10, end: 15 },
  ] },
] }

fitted = Tree<Text>.fit(parsed, it => (it.start, it.end), it => it.children, it => it.kind)
tree = fitted.tree
for change in fitted.report {
  Console.print("{tree.value(change.node)} {tree.path(change.node)}")  // function [1]
  Console.print("was {change.given_start}..{change.given_end}")  // was 16..30
  Console.print("is {tree.span(change.node)}")  // is 10..30
}
```

The report has one `SpanChange` for each node whose start or end changed, with the offsets as they
were given, even if they ran backwards. It's in the order of the nodes' paths.

A node that runs backwards first becomes empty at its start. A node's *reach* is the smallest range
around the given spans of all its descendants, leaving out the empty and backwards ones. A node with
no reach never widens. The root widens to take in its reach. Then, from the root down, each node's
children go through three steps:
1. **Bring inside.** A start or end that's outside the parent moves to the parent's nearer end.
2. **Separate.** They're ordered by start, then by end, and then as given. In that order, a start or
   end that's before the previous child's end moves to that end.
3. **Widen.** In the same order, each widens to take in as much of its reach as it can. It stops at
   the parent's edge, the previous child's new end or the next child's start, even an empty child's.

Nodes that are left empty at one offset go in the order given, as in any tree.

**A node can lose its text, and its descendants' with it.** Offsets can't tell which of two
overlapping siblings is right, so the earlier one keeps what they share, and the later may be left
empty. Read the report if that matters to you.

**A sibling that's inside one that starts earlier loses all its text,** even in correct code. Some
parsers give a function's signature a span that starts before its name and runs past it, with the
two as siblings. Fitting then leaves every function's name empty, and a cursor on the name finds the
signature. To avoid that, trim the wider span before you bring the tree: start the signature at the
name's end.

**Nodes that overlap nothing can be left empty too.** A parser may make up a wrapper, and give it
0..0 for want of a position. It can't widen past a sibling, so if one lies between there and the
wrapper's children, they all end up empty at 0, or wherever the wrapper's parent starts. To avoid
that, give such a wrapper its first child's start, as both its start and its end.

## Speed
A query does a few binary searches at each level, and steps through the nodes that it returns. With
any preferences, empty siblings that aren't in its answer cost it no more than other siblings do.
For that, a node that has an empty child keeps a second list, of its children that have text.

bench/main.stet measured these times for one query, about a cursor or a short range. Yours will
depend on your machine.

| Siblings | Each query beside the last | Scattered queries |
|-|-|-|
| A thousand | 0.05 to 0.15 microseconds | 0.1 to 0.4 microseconds |
| A million | 0.1 to 0.7 microseconds | 2 to 10 microseconds |
| A million, half or nearly all of them empty | Up to 0.7 microseconds | Up to 10 microseconds |

Scattered queries are slower in a large tree, since its nodes don't fit in the processor's cache.

There's no limit on depth. A Selection carries on from the node that it last grew to, so use one to
walk to the root. A loop over `next_larger` would search from the top at each step.

## What's proved
- **Building.** A tree is accepted exactly when its spans nest: none runs backwards, reaches outside
  its parent or overlaps a sibling. A refusal names a real fault by its true paths and offsets, with
  the earlier of two siblings first.
- **Your nodes.** A built or fitted tree nests, and has all of your nodes and no others. Each reads
  back its value, its parent and a path that no other has, and its span too unless it was fitted.
  The id from a builder's `add` names that node.
- **Fitting.** The report is exactly as described above, and a tree that nests is unchanged. A node
  keeps all its text unless it or an ancestor ran backwards, reached outside its parent or
  overlapped a sibling that has text.
- **Asking.** `node_at`, `snap`, `covered_by` and `largest_covered_by` give exactly what "Asking"
  and "Preferences" say, and only one node fits the rule for a cursor. A range that has text never
  snaps beyond a node that it was in, or drops or cuts a leaf that it had part of. Every node that
  has text and is wholly inside a range is at or below just one that `largest_covered_by` lists.
- **Selecting.** Each growth is a strictly larger range around the last, until that contains the
  root. It's the returned node's span, or from outside the root, the smallest range around both.
  Neither `grow` nor `next_larger` skips a larger node around the selected text, or around the
  character that a cursor points at. A cursor in the root grows to the first larger node on the way
  up from the node at it, with empty nodes skipped. `next_larger` gives none for a range that
  reaches outside the root. Each shrink undoes the latest growth that's left.
- **Spans.** `Span`'s methods mean what their comments say.
- **Panics and loops.** Building, fitting, the queries, `grow` and `shrink` never panic, and nor
  does reading a node that a query returned. The functions that you give `Tree.of` or `Tree.fit`
  still can. All of those calls end, apart from these two, which may not if your nodes form a cycle.

The proofs are checked for trees of Int, and most of them for Text too. They take it that memory
doesn't run out, and that a `NodeId` is used with its own tree. `Tree.of` and `Tree.fit` are proved
for a type and functions like those in the first example, and not for functions that have effects.

Two rules are checked at run time. A Span's start is no greater than its end, though `Span.between`
takes them in either order. And a `NodeId` is within the size of the tree or builder that it's given
to, which doesn't catch every id from another tree.

## What's only tested
- `Tree.of` and `Tree.fit` end on a real tree.
- In a tree that doesn't nest, fitted spans are exactly those that the reach and the three steps
  give.
- Errors and Spans print as shown, and a tree with several faults is refused for a particular one.
- Snapping a snapped range doesn't move it.
- Trees that are a million nodes wide or deep are quick to fit, to cover and to grow through, and no
  query takes time in proportion to the empty siblings that aren't in its answer. No limit on time
  or memory is proved.
- A program that takes the advice below is proved and released, whichever calls it makes, however it
  brings its tree, and whatever its values are.

The claims could share a mistake with the code, so every query is also compared with a plain model,
on all small trees and on generated ones. So are `Tree.of` and both ways of fitting, on sound trees
and on broken ones.

## Claims in your own program
`stet add` reports 1 call of `panic`, 9 unproved guards and 9 loops that may not terminate, because
it counts them without using the claims. The claims rule out all but two cases: an id from another
tree, and a cycle given to `Tree.of` or `Tree.fit`.

Those guards and loops also stop the release of a program that says `must not panic` or
`must terminate`. Write `claim never panics` and `claim terminates` on your own functions instead.
Your project then proves the package's claims that yours rest on, for your own types, and needs no
hints for that. From an empty cache, it takes about half a minute on four cores.

## Changing the package
A program that imports the package proves its claims again, and that can fail even if `stet prove`
passes here and `stet prove deps` passes there. So these scripts make new projects that add the
package, and prove, release and run each one from an empty cache.

| Script | Its programs | When to run it |
|-|-|-|
| test/readme_caller.sh | The first example, with a function that has claims | `stet test --scripts` runs it |
| slow/callers.sh | Each question alone, all six with each way of bringing a tree, and values that are computed or logged | By hand, in about 20 minutes |
| slow/drawn_callers.sh | Drawn calls, with twelve kinds of values and offsets at both ends of Int | By hand, in about 10 minutes |

Run the two in slow/ before you ship a change to the package's code, claims or proof steps,
including one by `stet prove --prune`, and after you move to a new version of Stet. They need bash,
and no arguments. To repeat a draw, give slow/drawn_callers.sh the seed that it printed.
