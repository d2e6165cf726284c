# Reviews

## 2027-01-08, at ca5bd33
One bug, of speed. No wrong answer or panic was found.

### Bug: a short range beside many skipped empty nodes is far slower to cover than to snap
- **Input.** Fit a root at 0..10 with a million children, each at 0..10. That's the fitting ticket's
  case 8, and leaves all but the first at 10..10. Then call `largest_covered_by` for 8..10, with
  `empty: :skip`, 10,000 times.
- **Right answer.** An empty list each time, in well under a second. TICKET.md says that "a short
  range in a very wide tree should be answered about as quickly as it's snapped".
- **What it did.** It gave the empty lists in 159 s, or 16 ms each. The same calls of `snap` took
  under a millisecond in all.
- **Another input.** Fit a root at 0..3,000,000 with a million children. An even [i] is at
  3i..3i + 2, and an odd one has no position, given as -1..-1. The range 0..2 gives [0] in 13 ms,
  where `snap` takes under a microsecond.

Only ranges that touch the empty nodes' offset were slow. README.md does say that a query steps
through the empty siblings beside its answer, but the ticket makes no such exception.

### For the owner to decide
Each of these is as README.md or NOTES.md says, but could hurt a user.
1. **An empty node at the root's end is missed** (NOTES.md's open question). With a root at 10..20
   and an included child at 20..20, `largest_covered_by` lists it for 20..20 and 19..25, but not for
   20..25. An empty root at 0..0 is listed for -1..1, but not for 0..1. So a missing token at the
   end of a file can drop out as a selection is extended. Should rule 7 give way to the ticket?
2. **Fitting can take the text of nodes that overlap no others.** The root is 0..30, with [0] at
   0..8 and [1] at 0..0, as a parser might give a wrapper that it made up. [1] has children at
   10..15 and 16..30. Both end up at 0..0, though no other node has that text. That's the stated
   rule, but README.md's warning speaks only of overlapping siblings.
3. **A cursor in a gap is slow among many skipped empty siblings.** A root has 100,000 children, all
   empty and three apart. One `node_at` after each, with `empty: :skip`, takes 31 s in all with
   `gap: :touching`, and 9 ms with `:parent`. Among a million, one `node_at` or `snap` with
   `:nearest` takes 10 ms, where README.md says "about a microsecond".

An id from another tree also silently names the wrong node, but the owner has settled that.

### What was tried
- Fitting, its report, every query, and growing and shrinking, against a model written for this
  review. It had 15,000 random trees, with many ties and empty nodes, backwards spans and offsets at
  both ends of Int, and the syntax trees of 118 real Python files. All of some 600,000 questions
  agreed, with preferences drawn from all twenty.
- Timings on trees a million nodes wide or deep. Without many empty siblings, a short range is
  covered about as quickly as it's snapped.
- From a new project, by `stet add`: README.md's examples, a deep tree of records in a test, and a
  caller's own `claim never panics` and `claim terminates`. All worked.
- Each sentence that README.md calls proved, against its claims. None says more than they do. But
  README.md said that `covered_by` gives the deepest of nodes that share a span. In the ticket's
  case 4 it gives [0, 0] for 6..10, but the outermost, [0], for 5..10. README.md is now corrected.
