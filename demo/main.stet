// An editor's questions about a call whose second argument is missing.

import spantree { Preference, Selection, Span, Tree }

const source = "max(a+b,  ,  cd)"

// This stands for your parser's own type.
data Syntax { kind: Text, start: Int, end: Int, children: List<Syntax> }

fn node(kind: Str, start: Int, end: Int, take children: List<Syntax> = []) -> Syntax {
  Syntax { kind, start, end, children }
}

fn marked(span: Span) -> Text {
  "{source[..span.start]}[{source[span.start..span.end]}]{source[span.end..]}"
}

fn main() {
  sum = node("sum", 4, 7, [node("name", 4, 5), node("plus", 5, 6), node("name", 6, 7)])
  arguments = node("arguments", 3, 16, [sum, node("missing", 10, 10), node("name", 13, 15)])
  call = node("call", 0, 16, [node("name", 0, 3), arguments])

  // This fails with a NestingError unless the spans nest.
  tree = Tree<Text>.of(call, it => (it.start, it.end), it => it.children, it => it.kind)
  preference = Preference { boundary: :right, gap: :touching, empty: :include }

  for offset in [5, 10] {
    found = tree.node_at(offset, preference) else continue
    Console.print("cursor {marked(Span.at(offset))} is on {tree.value(found)} {tree.path(found)}")
  }

  rough = Span.between(6, 14)
  if tree.snap(rough, preference) is some(siblings) {
    Console.print("snap   {marked(rough)} to {marked(siblings.span)}")
  }

  var selection = Selection.new(Span.at(7))
  while selection.grow(tree, preference) is some(grown) {
    Console.print("grow   {marked(selection.span)} {tree.value(grown)}")
  }

  while selection.shrink() { Console.print("shrink {marked(selection.span)}") }
}
