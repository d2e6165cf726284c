// Measures the times that README.md gives. Make it with `stet build`, since `stet run` doesn't
// optimize.

import random
import spantree { Builder, EmptyNodes, Preference, Selection, Span, Tree }
import extra/timing

const question_count = 100_000

// Siblings start three apart. One in every `word_every` has two characters, and the rest are empty.
fn siblings(count: Int, word_every: Int) -> Tree<Int> {
  var builder = Builder<Int>.new(-1, 0, 3 * count)
  for n in 0..count {
    size = if n % word_every == 0 { 2 } else { 0 }
    _ = builder.add(builder.root(), n, 3 * n, 3 * n + size)
  }

  builder.finish()
}

// Each cursor is at one of the offsets, and each range runs on from one for seven characters.
fn measure(title: Str, tree: Tree<Int>, offsets: [Int]) {
  ranges = timing.inputs(offsets.map(start => Span.between(start, start + 7)))
  for empty in EmptyNodes.all {
    preference = Preference { boundary: :right, gap: :nearest, empty }
    report = timing.run(timing.Options { rounds: 5 }, (edit bench) => {
      bench.time("node_at", ranges, range => tree.node_at(range.start, preference))
      bench.time("snap", ranges, range => tree.snap(range, preference))
      bench.time("covered_by", ranges, range => tree.covered_by(range, preference))
      bench.time("largest_covered_by", ranges, range => tree.largest_covered_by(range, preference))
      bench.time("next_larger", ranges, range => tree.next_larger(Span.at(range.start), preference))
      bench.time("grow", ranges, range => {
        var selection = Selection.new(Span.at(range.start))
        selection.grow(tree, preference)
      })
    })

    Console.print("{title}, {empty}\n{report.text()}")
  }
}

fn main() {
  var rng = random.new(1)
  for (count, word_every) in [(1_000, 1), (1_000_000, 1), (1_000_000, 2), (1_000_000, 999_999)] {
    tree = siblings(count, word_every)
    title = "{count} siblings, one in {word_every} with text"
    measure("{title}, neighboring", tree, List.filled_by(question_count, n => n % (3 * count)))
    measure("{title}, scattered", tree, List.filled_by(question_count, _ => rng.below(3 * count)))
  }
}
