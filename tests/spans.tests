import spantree { Span }

const word = Span { start: 2, end: 5 }

fn relations(start: Int, end: Int) -> Text {
  other = Span { start, end }
  var found = List<Text>()
  if word.contains(other) { found.push("contains") }
  if word.strictly_contains(other) { found.push("strictly") }
  if word.overlaps(other) { found.push("overlaps") }
  if word.touches(other) { found.push("touches") }
  if word.intersection(other) is some(common) { found.push("{common}") }
  found.join(" ")
}

test relations {
  0, 1 => ""
  0, 2 => "touches 2..2"
  0, 3 => "overlaps touches 2..3"
  0, 9 => "overlaps touches 2..5"
  2, 2 => "contains strictly touches 2..2"
  2, 5 => "contains overlaps touches 2..5"
  3, 3 => "contains strictly overlaps touches 3..3"
  3, 5 => "contains strictly overlaps touches 3..5"
  5, 5 => "contains strictly touches 5..5"
  5, 9 => "touches 5..5"
  6, 6 => ""
}
