// The trees and the preference that several test files use.

import spantree { Fitted, Preference, Tree }

pub const plain = Preference { boundary: :right, gap: :parent, empty: :skip }

pub data Syntax { name: Text, start: Int, end: Int, children: List<Syntax> }

pub fn node(name: Str, start: Int, end: Int, take children: List<Syntax> = []) -> Syntax {
  Syntax { name, start, end, children }
}

// A node whose value is the offsets that it was given.
pub fn at(start: Int, end: Int, take children: List<Syntax> = []) -> Syntax {
  node("{start}..{end}", start, end, children)
}

pub fn tree_of(root: Syntax) -> Tree<Text> {
  Tree<Text>.of(root, it => (it.start, it.end), it => it.children, it => it.name)
}

pub fn fit(root: Syntax) -> Fitted<Text> {
  Tree<Text>.fit(root, it => (it.start, it.end), it => it.children, it => it.name)
}

// A call whose second argument is missing. Its brackets, commas and spaces are gaps.
//
//   max(a+b,  ,  cd)
//   0   4     10 13
pub fn call() -> Tree<Text> {
  sum = node("sum", 4, 7, [node("a", 4, 5), node("+", 5, 6), node("b", 6, 7)])
  arguments = node("arguments", 3, 16, [sum, node("missing", 10, 10), node("cd", 13, 15)])
  tree_of(node("call", 0, 16, [node("max", 0, 3), arguments]))
}

// One sentence of a longer text, so there are offsets on both sides of the root.
pub fn sentence() -> Tree<Text> {
  tree_of(node("sentence", 10, 20, [node("first", 10, 14), node("last", 16, 20)]))
}

// The root has a gap before, between and after its children, and the second child ends in one.
pub fn with_gaps() -> Tree<Text> {
  tree_of(at(0, 20, [at(2, 5), at(9, 14, [at(9, 10), at(11, 12)])]))
}

// [0] and [0, 0] are both at 6..10.
pub fn with_shared_span() -> Tree<Text> { tree_of(at(0, 12, [at(6, 10, [at(6, 10, [at(6, 8)])])])) }
