import spantree { EmptyNodes, Gap, Preference, Selection, Side, Span, Tree }
import ./model { Row, Stroke }
import ./samples { at, call, node, plain, sentence, tree_of, with_shared_span }

fn growth(tree: Tree<Text>, start: Span, preference: Preference = plain) -> Text {
  var selection = Selection.new(start), names = List<Text>()
  while selection.grow(tree, preference) is some(grown) { names.push(tree.value(grown)) }
  names.join(" ")
}

test "a cursor grows through each level on its preferred side" {
  expect growth(call(), Span.at(5)) == "+ sum arguments call"
  expect growth(call(), Span.at(5), Preference { ..plain, boundary: :left })
    == "a sum arguments call"
}

test "a cursor in a gap stays inside what it grows to" {
  preference = Preference {
    boundary: each(Side.all),
    gap: each(Gap.all),
    empty: each(EmptyNodes.all),
  }

  expect growth(call(), Span.at(each(9, 10)), preference) == "arguments call"
}

test "a cursor just after a word grows to it, if the gap preference finds it" {
  expect growth(call(), Span.at(7)) == "arguments call"
  expect growth(call(), Span.at(7), Preference { ..plain, gap: each(Gap.touching, Gap.previous) })
    == "b sum arguments call"
}

test "a missing token doesn't draw growth away from the word at the cursor" {
  first = node("first", 0, 3, [node("x", 2, 3), node("semicolon", 3, 3)])
  tree = tree_of(node("file", 0, 6, [first, node("second", 3, 6)]))
  preference = Preference { ..plain, empty: :include }
  expect growth(tree, Span.at(3), preference) == "second file"
  expect growth(tree, Span.at(3), Preference { ..preference, boundary: :left }) == "x first file"
}

test "nodes that share a span are one step" {
  statement = node("statement", 0, 3, [node("expression", 0, 3, [node("name", 0, 3)])])
  tree = tree_of(node("file", 0, 4, [node("block", 0, 4, [statement])]))
  expect growth(tree, Span.between(1, 2)) == "name block"
}

test "the next larger node is the deepest of those that share a span, and then passes them all" {
  tree = with_shared_span()
  expect tree.next_larger(Span.between(6, 8), plain) is some(found) and tree.path(found) == [0, 0]
  expect tree.next_larger(Span.between(6, 10), plain) == tree.root()
}

test "a cursor that points past the root's edge grows to the node that the gap preference names" {
  tree = tree_of(node("file", 0, 4, [node("block", 0, 4)]))
  expect growth(tree, Span.at(4)) == "file"
  expect growth(tree, Span.at(4), Preference { ..plain, gap: :touching }) == "block"
}

// Lists each growth's node and range, and checks that shrinking goes back through those ranges.
fn steps_from(tree: Tree<Text>, start: Int, end: Int, preference: Preference) -> Text {
  var selection = Selection.new(Span { start, end }), trail = List<Span>(), steps = List<Text>()
  loop {
    before = selection.span
    grown = selection.grow(tree, preference) else break
    trail.push(before)
    steps.push("{tree.value(grown)} {selection.span}")
  }

  for span in reverse trail { expect selection.shrink() and selection.span == span }
  expect not selection.shrink() and selection.span == Span { start, end }
  steps.join(", ")
}

test "a selection that's partly or wholly outside the root takes it in, in one step" {
  preference = each(model.every_preference())
  expect steps_from(sentence(), 5, 12, preference) == "sentence 5..20"
  expect steps_from(sentence(), each(18, 20, 22), 25, preference) == "sentence 10..25"
  expect steps_from(sentence(), 3, 3, preference) == "sentence 3..20"
  expect steps_from(call(), 10, 17, preference) == "call 0..17"
  expect steps_from(call(), -1, -1, preference) == "call -1..16"
  expect steps_from(tree_of(node("blank", 10, 10)), 12, 15, preference) == "blank 10..15"
}

test "next_larger names no node for a range that reaches outside the root" {
  expect sentence().next_larger(Span.between(5, 12), each(model.every_preference())) is none
}

test "growth stops once the selection contains the root" {
  preference = each(model.every_preference())
  (start, end) = each((10, 20), (5, 20), (5, 25))
  expect steps_from(sentence(), start, end, preference) == ""
  expect steps_from(call(), 0, 16, preference) == ""
  expect steps_from(sentence(), 11, 12, preference) == "first 10..14, sentence 10..20"
}

test "a cursor at either end of Int takes in the root, in one step" {
  (tree, low, high) = (tree_of(node("root", 10, 20)), Int.min_value(), Int.max_value())
  expect steps_from(tree, low, low, plain) == "root -9223372036854775808..20"
  expect steps_from(tree, high, high, plain) == "root 10..9223372036854775807"
}

test "a selection that has shrunk back to its cursor is as good as new" {
  tree = tree_of(at(0, 10, [at(0, 5), at(5, 10)]))
  var selection = Selection.new(Span.at(5))
  expect selection.grow(tree, plain) is not none and selection.span == Span.between(5, 10)
  expect selection.grow(tree, plain) is not none and selection.span == Span.between(0, 10)
  expect selection.shrink() and selection.span == Span.between(5, 10)
  expect selection.shrink() and selection.span == Span.at(5)

  left = Preference { ..plain, boundary: :left }
  expect selection.grow(tree, left) is not none and selection.span == Span.between(0, 5)
  expect selection.shrink() and selection.span == Span.at(5)
  expect not selection.shrink() and selection == Selection.new(Span.at(5))
}

// Grows as far as the model does, and then shrinks all the way back.
fn expect_round_trip(rows: [Row], tree: Tree<Int>, start: Span, preference: Preference) {
  var selection = Selection.new(start), trail = List<Span>()
  while model.grow(rows, selection.span, preference) is some((row, span)) {
    trail.push(selection.span)
    expect selection.grow(tree, preference).map(grown => rows[tree.value(grown)]) == row
    expect selection.span == span
  }

  whole = tree.span(tree.root())
  expect selection.grow(tree, preference) is none
  expect selection.span == Span.between(min(start.start, whole.start), max(start.end, whole.end))
  for span in reverse trail { expect selection.shrink() and selection.span == span }
  expect not selection.shrink() and selection.span == start
}

fn expect_round_trips(rows: [Row], preference: Preference) {
  tree = model.real_tree(rows)
  for range in model.every_range(rows) {
    expect tree.next_larger(range, preference).map(found => rows[tree.value(found)])
      == model.next_larger(rows, range.start, range.end, preference)
    expect_round_trip(rows, tree, range, preference)
  }
}

test "every selection in every small tree grows to the root and back" {
  for rows in model.every_tree(7) {
    for preference in model.every_preference() { expect_round_trips(rows, preference) }
  }
}

test "every selection in a generated tree grows to the root and back" (
  strokes: List<Stroke>,
  preference: Preference,
) {
  expect_round_trips(model.rows_of(strokes), preference)
}

type Command = grow(Preference) | shrink

test "shrinking retraces growth however the two are mixed" (offset: u8, commands: List<Command>) {
  tree = call()
  var selection = Selection.new(Span.at(offset % 17)), trail = List<Selection>()
  for command in commands {
    before = selection
    match command {
      :grow(preference) => if selection.grow(tree, preference) is not none { trail.push(before) }
      :shrink => {
        expect selection.shrink() == not trail.is_empty()
        expect selection == (trail.pop() else before)
      }
    }
  }
}

// A caller should start a new selection after an edit, but one that's kept mustn't be misled.
test "a selection grows by the tree that it's given, whichever it grew in before" (
  first: List<Stroke>,
  second: List<Stroke>,
  offset: u8,
  steps: List<(Bool, Command)>,
) {
  versions = [model.rows_of(first), model.rows_of(second)]
  trees = versions.map(rows => model.real_tree(rows))
  var selection = Selection.new(Span.at(Int(offset) % (versions[0][0].end + 1)))
  for (is_second, command) in steps {
    at = if is_second { 1 } else { 0 }
    (rows, tree, before) = (versions[at], trees[at], selection.span)
    match command {
      :grow(preference) => {
        grown = selection.grow(tree, preference)
        expect grown.map(it => (rows[tree.value(it)], selection.span))
          == model.grow(rows, before, preference)
      }
      :shrink => _ = selection.shrink()
    }
  }
}
