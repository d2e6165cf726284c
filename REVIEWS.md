# Reviews

## 2027-01-08, at ca5bd33
One bug, of speed. No wrong answer or panic was found.

### Bug: a short range beside many skipped empty nodes is far slower to cover than to snap
- **Input.** Fit a root at 0..10 with a million children, each at 0..10. That's the fitting ticket's
  case 8, and leaves all but the first at 10..10. Then call `largest_covered_by` for 8..10, with
  `empty: :skip`, 10,000 times.
- **Right answer.** An empty list each time, in well under a second. TICKET.md says that "a short
  range in a very wide tree should be answered about as quickly as it's snapped".
- **What it did.** It gave the empty lists in 159 s, or 16 ms each. The same calls of `snap` took
  under a millisecond in all.
- **Another input.** Fit a root at 0..3,000,000 with a million children. An even [i] is at
  3i..3i + 2, and an odd one has no position, given as -1..-1. The range 0..2 gives [0] in 13 ms,
  where `snap` takes under a microsecond.

Only ranges that touch the empty nodes' offset were slow. README.md does say that a query steps
through the empty siblings beside its answer, but the ticket makes no such exception.

### For the owner to decide
Each of these is as README.md or NOTES.md says, but could hurt a user.
1. **An empty node at the root's end is missed** (NOTES.md's open question). With a root at 10..20
   and an included child at 20..20, `largest_covered_by` lists it for 20..20 and 19..25, but not for
   20..25. An empty root at 0..0 is listed for -1..1, but not for 0..1. So a missing token at the
   end of a file can drop out as a selection is extended. Should rule 7 give way to the ticket?
2. **Fitting can take the text of nodes that overlap no others.** The root is 0..30, with [0] at
   0..8 and [1] at 0..0, as a parser might give a wrapper that it made up. [1] has children at
   10..15 and 16..30. Both end up at 0..0, though no other node has that text. That's the stated
   rule, but README.md's warning speaks only of overlapping siblings.
3. **A cursor in a gap is slow among many skipped empty siblings.** A root has 100,000 children, all
   empty and three apart. One `node_at` after each, with `empty: :skip`, takes 31 s in all with
   `gap: :touching`, and 9 ms with `:parent`. Among a million, one `node_at` or `snap` with
   `:nearest` takes 10 ms, where README.md says "about a microsecond".

An id from another tree also silently names the wrong node, but the owner has settled that.

### What was tried
- Fitting, its report, every query, and growing and shrinking, against a model written for this
  review. It had 15,000 random trees, with many ties and empty nodes, backwards spans and offsets at
  both ends of Int, and the syntax trees of 118 real Python files. All of some 600,000 questions
  agreed, with preferences drawn from all twenty.
- Timings on trees a million nodes wide or deep. Without many empty siblings, a short range is
  covered about as quickly as it's snapped.
- From a new project, by `stet add`: README.md's examples, a deep tree of records in a test, and a
  caller's own `claim never panics` and `claim terminates`. All worked.
- Each sentence that README.md calls proved, against its claims. None says more than they do. But
  README.md said that `covered_by` gives the deepest of nodes that share a span. In the ticket's
  case 4 it gives [0, 0] for 6..10, but the outermost, [0], for 5..10. README.md is now corrected.

## 2027-01-08, at 79eb8e8
A second review, of what the first didn't try. No new bug was found. The code hasn't changed, so the
first review's bug and its three questions still stand.

### For the owner to decide
None of these breaks a stated rule, but each could hurt a user.
1. **Fitting takes the name from every function in Go's syntax trees.** For `func f(x T) {}`, Go's
   parser gives a declaration at 0..14, with its name at 5..6, its type at 0..11 and its body at
   12..14. The type starts earlier, so the name is left at 11..11, and the cursor at 5 finds the
   type. In 418 files of Go's own library, that emptied all 7,330 function names and 3,049
   receivers. The report lists them, and README.md warns that a node can lose its text, but here it
   happens to every function in correct code. Should a sibling that lies wholly inside another
   keep its text?
2. **An included empty node at a range's end drops out when the range is within one sibling.** The
   root is 0..20, with a statement [0] at 2..8 and missing tokens [1] and [2] at 8..8. With
   `empty: :include`, `snap` and `covered_by` give all three for 1..8 and for 2..9, but only [0] for
   2..8. For 3..8, `covered_by` gives none, and for the cursor at 8 just one of the two. So whether
   a statement is moved with its missing `;` depends on a space being selected too.
   `largest_covered_by` lists both tokens each time. README.md's rule for snapping does say this,
   but its table of preferences only says that empty nodes "count in gaps and ranges".
3. **Refusals in a deep tree are long and slow,** since each has whole paths.
   - If `main` fails with an overlap that's 170 levels deep, the log cuts the line at about 1,000
     bytes, in the second path. At 340 levels it has no offsets either. The error itself is whole,
     and so is `"{e}"`.
   - A caller who carries on after each refused `Builder.add` takes quadratic time. A chain with one
     bad child at each level took 0.5 s at a depth of 10,000, and 7.9 s at 40,000.
4. **`Tree.of` and `Tree.fit` only read children that are stored in a list.** A `children_of` that
   filters out comments, or lists the two sides of `both(Expr, Expr)`, doesn't compile
   (`borrow-escapes`). Such a parser needs a Builder, which README.md offers only for arenas and
   rows.

The first review's slow cursor also slows growth with `empty: :include`, since growth always skips
empty nodes. In its bug's first tree, growing the cursor at 10 takes 11 ms with `boundary: :right`
and `gap: :touching`.

### What was tried
- Go's syntax trees of those 418 files, whole, cut short and with a piece taken out, and 30,000
  random trees with many ties. Each was fitted, and then mirrored, shuffled, and stretched far from
  0. For 850,800 ranges, every query and each walk to the root and back gave matching answers in all
  four. `grow` agreed with `next_larger`, and no snapped range moved when it was snapped again.
- On the same trees, both ways of fitting agreed, a second fitting changed nothing, and `Tree.of`
  accepted just those whose report was empty.
- A caller built as JavaScript and as WebAssembly. Both gave the native answers, with offsets around
  2^53 and at both ends of Int too, and handled trees a million nodes wide or deep.
- Nodes given as indexes into an arena or as Frozen values. Values that can't be copied, or are
  empty, optional or NaN. Several tasks asking one tree, a Builder used again after `finish` and
  after a refusal, and `stet release` of a program that uses the package.
- Fitting a million siblings in four awkward orders, which took 0.3 s at most. Growing through a
  million levels and back, with the tree and the selection in one record, took 0.14 s.
