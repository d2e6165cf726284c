// Draws trees that have crowds of empty siblings at any place and depth, and asks every kind of
// question about them. A question may take time for the nodes in its answer, and not for the
// others.

import hint
import random { Rng }
import spantree { EmptyNodes, Gap, NodeId, Preference, Selection, Side, Span, Tree }
import ./support/checks { TooSlow }
import ./support/trees { Row, tree_of_rows }

const tree_count = 60
const ranges_per_tree = 150
const crowd_size = 100_000

// A question may take this many times as long as one among as many siblings that have text. Even
// copying a crowd's ids takes longer than that.
const slack = 30

// A timing that's too slow is taken again, since the machine may have been busy.
const tries = 100

type Question = node_at | snap | covered_by | largest_covered_by | next_larger | grow

// A heap is a crowd at one offset, and a spread has a character between each node and the next.
type Piece = word | space | heap | spread | open | close

fn pick<T: Copy>(edit rng: Rng, choices: [T]) -> T { choices[rng.below(choices.size)] }

fn lay_out(pieces: [Piece]) -> List<Row> {
  size = pieces.sum(width)
  var rows: List<Row> = [Row { parent: 0, start: 0, end: size }]
  var parent = 0, start = 0
  for piece in pieces {
    end = start + width(piece)
    match piece {
      :word => rows.push(Row { parent, start, end })
      :space => {}
      :heap => rows.grow_by(crowd_size, Row { parent, start, end })
      :spread => for at in start..end { rows.push(Row { parent, start: at, end: at }) }
      :open => {
        rows.push(Row { parent, start, end: size })
        parent = rows.size - 1
      }
      :close => if parent > 0 {
        rows[parent].end = end
        parent = rows[parent].parent
      }
    }

    start = end
  }

  rows
}

// These are at and beside each piece's ends, and at its middle.
fn offsets_to_ask_about(pieces: [Piece]) -> List<Int> {
  var offsets: List<Int> = [-1, 0, 1], start = 0
  for piece in pieces {
    end = start + width(piece)
    offsets.extend([(start + end) / 2, end - 1, end, end + 1])
    start = end
  }

  offsets
}

table width(piece: Piece) -> Int {
  :word or :space          => 2
  :spread                  => crowd_size
  :heap or :open or :close => 0
}

fn ask(tree: Tree<Int>, question: Question, range: Span, preference: Preference) -> List<NodeId> {
  // Callers only count the answer's nodes, which mustn't let the compiler drop the search for them.
  hint.no_inline()

  match question {
    :node_at => listed(tree.node_at(range.start, preference))
    :snap => tree.snap(range, preference)?.nodes else []
    :covered_by => tree.covered_by(range, preference)?.nodes else []
    :largest_covered_by => tree.largest_covered_by(range, preference)
    :next_larger => listed(tree.next_larger(range, preference))
    :grow => {
      var selection = Selection.new(range)
      listed(selection.grow(tree, preference))
    }
  }
}

fn listed(found: NodeId?) -> List<NodeId> {
  if found is some(node) { [node] } else { [] }
}

// Goes by how long this machine takes to snap a short range among a crowd of words.
fn time_limit() -> Duration {
  tree = tree_of_rows(lay_out(List.filled(crowd_size, Piece.word)))
  preference = Preference { boundary: :right, gap: :nearest, empty: :skip }
  start = Clock.monotonic()
  for at in 0..crowd_size { _ = ask(tree, :snap, Span.between(at, at + 3), preference) }
  (Clock.monotonic() - start) * slack / crowd_size
}

// The limit is for the search, and again for each node that it finds.
fn is_quick(limit: Duration, answer: fn() -> List<NodeId>) -> Bool {
  for _ in 0..tries {
    start = Clock.monotonic()
    size = answer().size
    if Clock.monotonic() - start <= limit * (1 + size) { return true }
  }

  false
}

fn main() {
  limit = time_limit()
  Console.print("a question may take {limit.micros()} microseconds")

  var rng = random.new(1)
  for _ in 0..tree_count {
    pieces = List.filled_by(8, _ => pick(edit rng, Piece.all))
    tree = tree_of_rows(lay_out(pieces))
    offsets = offsets_to_ask_about(pieces)
    for _ in 0..ranges_per_tree {
      (start, end) = (pick(edit rng, offsets), pick(edit rng, offsets))
      range = pick(edit rng, [Span.at(start), Span.between(start, end)])
      preference = Preference {
        boundary: pick(edit rng, Side.all),
        gap: pick(edit rng, Gap.all),
        empty: pick(edit rng, EmptyNodes.all),
      }

      for question in Question.all {
        if not is_quick(limit, () => ask(tree, question, range, preference)) {
          fail TooSlow { check: "{question} of {range} in {pieces}, with {preference}", limit }
        }
      }
    }
  }
}
