# Writes programs that take README.md's advice on claims, and says what each should print. The root
# is at 0..8 and has one child at 0..2, and each question is about 0..3, all counted from `origin`.

. test/support/projects.sh

ways=(Tree.of Tree.fit Builder FittingBuilder)
questions=(node_at snap covered_by largest_covered_by next_larger grow_and_shrink)
readings=(read_root read_node_at read_snap read_covered_by read_largest_covered_by read_next_larger)
kinds_of_values=(numbers texts cases records floats optionals blanks lists maps trees frozen ranged)

origin=0

# Whether the function that brings the tree has claims too.
claims_bringing=false

# The last function that's given to Tree.of or Tree.fit.
value_of='it => it.kind'

# Sets `type`, a `value` of it, and any `declaration` that it needs.
choose_values() {
  declaration=
  case $1 in
    numbers) type=Int value=7 ;;
    texts) type=Text value='"name"' ;;
    cases) type=Kind value=Kind.word declaration='type Kind = phrase | word' ;;
    records)
      type=Token value='Token { text: "ab", line: 1 }'
      declaration='data Token { text: Text, line: Int }' ;;
    floats) type=F64 value=1.5 ;;
    optionals) type='Text?' value=none ;;
    blanks) type=Blank value='Blank {}' declaration='data Blank {}' ;;
    lists) type='List<(Text, u8)>' value='[("ab", 1)]' ;;
    maps) type='Map<Text, Int>' value='Map<Text, Int>()' ;;
    trees) type=Sum value='Sum.both(:one, :one)' declaration='type Sum = one | both(Sum, Sum)' ;;
    frozen) type='Frozen<Text>' value='Frozen<Text>.of("name")' ;;
    ranged) type=Digit value=7 declaration='type Digit = Int where 0 <= it <= 9' ;;
  esac
}

# Sets the `body` of a function that asks the question, and the `end` of the span that it gives.
choose_question() {
  case $1 in
    node_at) end=2 body='tree.span(try tree.node_at(range.start, preference))' ;;
    snap | covered_by) end=2 body="tree.$1(range, preference)?.span" ;;
    largest_covered_by) end=2 body="tree.span(try tree.$1(range, preference).first())" ;;
    next_larger) end=8 body='tree.span(try tree.next_larger(range, preference))' ;;
    grow_and_shrink) end=3 body='var selection = Selection.new(range)
  _ = selection.grow(tree, preference)
  _ = selection.shrink()
  selection.span' ;;
    read_root) end=8 body="_ = (range, preference)
  $(reading 'tree.root()')" ;;
    read_node_at) end=2 body=$(reading 'try tree.node_at(range.start, preference)') ;;
    read_snap | read_covered_by)
      end=2 body=$(reading "try (try tree.${1#read_}(range, preference)).nodes.last()") ;;
    read_largest_covered_by)
      end=2 body=$(reading "try tree.${1#read_}(range, preference).last()") ;;
    read_next_larger) end=8 body=$(reading 'try tree.next_larger(range, preference)') ;;
  esac
}

# Prints a body that reads all that's known of a node.
reading() {
  echo "node = $1
  _ = (tree.value(node), tree.path(node), tree.parent(node), tree.children(node))
  tree.span(node)"
}

# Prints a body that makes the tree in one of the ways.
bringing() {
  local field= root_end=$((origin + 8)) child_end=$((origin + 2))
  case $1 in Tree.fit | FittingBuilder) field=.tree ;; esac
  if $claims_bringing; then
    echo "  claim never panics"
    case $1 in *Builder) echo "  claim terminates" ;; esac
  fi

  case $1 in
    Tree.*) echo "
  child = Syntax { kind: $value, start: $origin, end: $child_end }
  parsed = Syntax { kind: $value, start: $origin, end: $root_end, children: [child] }
  Tree<$type>${1#Tree}(parsed, it => (it.start, it.end), it => it.children, $value_of)$field" ;;
    *Builder) echo "
  var builder = $1<$type>.new($value, $origin, $root_end)
  _ = builder.add(builder.root(), $value, $origin, $child_end)
  builder.finish()$field" ;;
  esac
}

# Takes a kind of values, a way to bring the tree, and the questions.
try_program() {
  echo "$*"
  local way=$2 functions= calls= answers=() question
  choose_values "$1"
  shift 2
  for question in "$@"; do
    choose_question "$question"
    answers+=("$origin..$((origin + end))")
    calls+="
  if $question(tree, range, preference) is some(span) { Console.print(\"{span}\") }"
    functions+="
fn $question(tree: Tree<$type>, range: Span, preference: Preference) -> Span? {
  claim never panics
  claim terminates

  $body
}
"
  done

  expect_released "\
import local/spantree { Builder, FittingBuilder, Preference, Selection, Span, Tree }

$declaration
data Syntax { kind: $type, start: Int, end: Int, children: List<Syntax> = [] }
$functions
fn bring() -> Tree<$type> {
$(bringing "$way")
}

fn main() {
  tree = bring()
  range = Span.between($origin, $((origin + 3)))
  preference = Preference { boundary: :right, gap: :touching, empty: :skip }$calls
}" "${answers[@]}"
}
