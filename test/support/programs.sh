# Writes programs that take README.md's advice on claims, and says what each should print. The root
# is at 0..8 and has one child at 0..2, and each question is about 0..3.

. test/support/projects.sh

ways=(Tree.of Tree.fit Builder FittingBuilder)
questions=(node_at snap covered_by largest_covered_by next_larger grow_and_shrink)

# Sets `type`, a `value` of it, and any `declaration` that it needs.
choose_values() {
  declaration=
  case $1 in
    numbers) type=Int value=7 ;;
    texts) type=Text value='"name"' ;;
    cases) type=Kind value=Kind.word declaration='type Kind = phrase | word' ;;
    records)
      type=Token value='Token { text: "ab", line: 1 }'
      declaration='data Token { text: Text, line: Int }' ;;
  esac
}

# Sets the `body` of a function that asks the question, and the `end` of the span that it gives.
choose_question() {
  case $1 in
    node_at) end=2 body='tree.span(try tree.node_at(range.start, preference))' ;;
    snap | covered_by) end=2 body="tree.$1(range, preference)?.span" ;;
    largest_covered_by) end=2 body="tree.span(try tree.$1(range, preference).first())" ;;
    next_larger) end=8 body='tree.span(try tree.next_larger(range, preference))' ;;
    grow_and_shrink) end=3 body='var selection = Selection.new(range)
  _ = selection.grow(tree, preference)
  _ = selection.shrink()
  selection.span' ;;
  esac
}

# Prints the lines that make `tree` in one of the ways.
bringing() {
  local field=
  case $1 in Tree.fit | FittingBuilder) field=.tree ;; esac
  case $1 in
    Tree.*) echo "child = Syntax { kind: $value, start: 0, end: 2 }
  parsed = Syntax { kind: $value, start: 0, end: 8, children: [child] }
  tree = Tree<$type>${1#Tree}(parsed, it => (it.start, it.end), it => it.children, it => it.kind)$field" ;;
    *Builder) echo "var builder = $1<$type>.new($value, 0, 8)
  _ = builder.add(builder.root(), $value, 0, 2)
  tree = builder.finish()$field" ;;
  esac
}

# Takes a kind of values, a way to bring the tree, and the questions.
try_program() {
  echo "$*"
  local way=$2 functions= calls= answers=() question
  choose_values "$1"
  shift 2
  for question in "$@"; do
    choose_question "$question"
    answers+=("0..$end")
    calls+="
  if $question(tree, range, preference) is some(span) { Console.print(\"{span}\") }"
    functions+="
fn $question(tree: Tree<$type>, range: Span, preference: Preference) -> Span? {
  claim never panics
  claim terminates

  $body
}
"
  done

  expect_released "import local/spantree { Builder, FittingBuilder, Preference, Selection, Span, Tree }

$declaration
data Syntax { kind: $type, start: Int, end: Int, children: List<Syntax> = [] }
$functions
fn main() {
  $(bringing "$way")
  range = Span.between(0, 3)
  preference = Preference { boundary: :right, gap: :touching, empty: :skip }$calls
}" "${answers[@]}"
}
