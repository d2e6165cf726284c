import spantree { Builder, NodeId, Offender, Span, Tree }
import ./samples { at, call, node, tree_of }

// Builds a root at 0..10 with these children, whose values count up from 1.
fn root_with(children: [(Int, Int)]) -> Tree<Int> {
  var builder = Builder<Int>.new(0, 0, 10)
  for at, (start, end) in children { _ = builder.add(builder.root(), at + 1, start, end) }
  builder.finish()
}

fn verdict(children: [(Int, Int)]) -> Text {
  _ = root_with(children) catch e { return "{e}" }
  "accepted"
}

test "a builder's ids work in the finished tree" {
  var builder = Builder<Text>.new("call", 0, 4)
  arguments = builder.add(builder.root(), "arguments", 1, 4)
  name = builder.add(builder.root(), "f", 0, 1)
  x = builder.add(arguments, "x", 2, 3)
  tree = builder.finish()

  expect tree.value(x) == "x" and tree.span(x) == Span.between(2, 3)
  expect tree.parent(x) == arguments and tree.parent(tree.root()) is none
  expect tree.children(tree.root()) == [name, arguments]
  expect tree.path(x) == [0, 0] and tree.path(name) == [1] and tree.path(tree.root()).is_empty()
}

test "overlapping siblings are rejected with both paths" {
  var builder = Builder<Text>.new("root", 0, 20)
  _ = builder.add(builder.root(), "head", 0, 5)
  body = builder.add(builder.root(), "body", 5, 20)
  for (start, end) in [(9, 12), (15, 20), (5, 10)] { _ = builder.add(body, "item", start, end) }

  expect builder.finish() fails :overlapping_siblings(
    Offender { path: [1, 2], start: 5, end: 10 },
    Offender { path: [1, 0], start: 9, end: 12 },
  )
}

test "each refusal says where and why" {
  expect verdict([(0, 5), (4, 8)]) == "siblings [0] at 0..5 and [1] at 4..8 overlap"
  expect verdict([(2, 5), (2, 5)]) == "siblings [0] at 2..5 and [1] at 2..5 overlap"
  expect verdict([(0, 5), (3, 3)]) == "siblings [0] at 0..5 and [1] at 3..3 overlap"
  expect verdict([(0, 1), (6, 4)]) == "node [1] at 6..4 ends before it starts"
  expect verdict([(8, 11)]) == "node [0] at 8..11 reaches outside its parent [] at 0..10"
  expect Builder<Int>.new(0, 1, 0) fails :backwards(Offender { path: [], start: 1, end: 0 })
}

test "empty siblings at one offset keep their order, between their neighbors" {
  tree = root_with([(5, 10), (5, 5), (0, 5), (5, 5)])
  expect tree.children(tree.root()).map(child => tree.path(child)[0]) == [2, 1, 3, 0]
}

test "a refused node leaves the builder usable" {
  var builder = Builder<Text>.new("root", 0, 10)
  expect builder.add(builder.root(), "bad", -1, 3) fails :outside_parent(_, _)
  good = builder.add(builder.root(), "good", 0, 3)
  tree = builder.finish()
  expect tree.children(tree.root()) == [good] and tree.value(good) == "good"
  expect tree.path(good) == [0]
}

fn are_apart(a: (Int, Int), b: (Int, Int)) -> Bool { a.1 <= b.0 or b.1 <= a.0 }

test "three children are accepted exactly when they nest" {
  offsets = [-1, 0, 4, 5, 10, 11]
  spans = offsets.flat_map(start => offsets.map(end => (start, end)))
  for a in spans {
    for b in spans {
      for c in spans {
        inside = [a, b, c].all(((start, end)) => 0 <= start <= end <= 10)
        apart = are_apart(a, b) and are_apart(a, c) and are_apart(b, c)
        expect (verdict([a, b, c]) == "accepted") == (inside and apart)
      }
    }
  }
}

test "a caller's own nested type is read with its values, spans and paths" {
  tree = call()
  arguments = tree.children(tree.root())[1]
  last = tree.children(arguments)[2]
  expect tree.children(arguments).map(child => copy tree.value(child)) == ["sum", "missing", "cd"]
  expect tree.path(last) == [1, 2] and tree.span(last) == Span.between(13, 15)
}

test "an overlap deep in a nested tree is found" {
  pair = node("pair", 2, 9, [node("key", 2, 6), node("value", 5, 9)])
  expect tree_of(node("root", 0, 9, [node("open", 0, 1), pair])) fails :overlapping_siblings(
    Offender { path: [1, 0], start: 2, end: 6 },
    Offender { path: [1, 1], start: 5, end: 9 },
  )
}

test "a bad node deep in a nested tree is named by its whole path" {
  (open, key) = (node("open", 0, 1), node("key", 2, 5))
  backwards = node("pair", 2, 8, [key, node("value", 7, 6)])
  expect tree_of(node("root", 0, 9, [open, backwards])) fails :backwards(Offender {
    path: [1, 1],
    start: 7,
    end: 6,
  })

  too_long = node("pair", 2, 8, [key, node("value", 6, 9)])
  expect tree_of(node("root", 0, 9, [too_long, open])) fails :outside_parent(
    Offender { path: [0, 1], start: 6, end: 9 },
    Offender { path: [0], start: 2, end: 8 },
  )
}

test "a node outside its parent is reported ahead of an overlap that's earlier in the text" {
  (end, expected) = each(
    (19, "node [2, 0] at 17..19 reaches outside its parent [2] at 12..18"),
    (18, "siblings [0] at 0..6 and [1] at 4..10 overlap"),
  )

  given = at(0, 20, [at(0, 6), at(4, 10), at(12, 18, [at(17, end)])])
  expect tree_of(given) fails error and "{error}" == expected
}

test "a node's id can be a key" {
  tree = call()
  expect Set.of(tree.children(tree.root())).size == 2
}

type Small = Int where 0 <= it <= 6
data Added { id: NodeId, node: Offender, child_count: Int = 0 }

test "paths name the very nodes that were given" (additions: List<(Small, Small, Small)>) {
  var builder = Builder<Int>.new(0, 0, 6)
  var added: List<Added> = [
    Added { id: builder.root(), node: Offender { path: [], start: 0, end: 6 } },
  ]
  for (pick, start, end) in additions {
    edit parent = added[pick % added.size]
    if not parent.node.start <= start <= end <= parent.node.end { continue }

    given = Offender { path: parent.node.path + [parent.child_count], start, end }
    id = builder.add(parent.id, 0, start, end)
    parent.child_count += 1
    added.push(Added { id, node: given })
  }

  tree = builder.finish() catch e {
    :overlapping_siblings(a, b) = e else panic("only an overlap is left to find")
    expect added.any(it => it.node == a) and added.any(it => it.node == b)
    expect a.path != b.path and a.path[..a.path.size - 1] == b.path[..b.path.size - 1]
    expect a.start <= b.start and not are_apart((a.start, a.end), (b.start, b.end))
    return
  }

  expect added.all(it => tree.path(it.id) == it.node.path)
}
