// A slow, plain version of the package, which scans a list of rows and calls none of its queries.

import spantree { Builder, EmptyNodes, Gap, NodeId, Preference, Side, Span, Tree }

// Any list of these draws a tree that nests. An `open` followed by a `close` is an empty node.
pub type Stroke = open | close | character

// Rows are in source order, with parents first, and a row's number is its place in the list.
pub data Row { number: Int, parent: Int?, start: Int, end: Int }

pub fn rows_of(strokes: [Stroke]) -> List<Row> {
  size = strokes.count(stroke => stroke is :character)
  var rows: List<Row> = [Row { number: 0, parent: none, start: 0, end: size }]
  var current = 0, offset = 0
  for stroke in strokes {
    match stroke {
      :character => offset += 1
      :open => {
        rows.push(Row { number: rows.size, parent: current, start: offset, end: size })
        current = rows.size - 1
      }
      :close => if rows[current].parent is some(parent) {
        rows[current].end = offset
        current = parent
      }
    }
  }

  rows
}

// Returns every tree that this many strokes can draw.
pub fn every_tree(stroke_count: Size) -> List<List<Row>> {
  drawings = List.filled_by(3.pow(stroke_count), code => {
    List.filled_by(stroke_count, digit => Stroke.all[code / 3.pow(digit) % 3])
  })

  Set.of(drawings.map(strokes => rows_of(strokes))).keys()
}

// Returns every range and cursor in a tree, and up to two offsets beyond each of its ends.
pub fn every_range(rows: [Row]) -> List<Span> {
  var ranges = List<Span>()
  for start in -2..=rows[0].end + 2 {
    for end in start..=rows[0].end + 2 { ranges.push(Span { start, end }) }
  }

  ranges
}

pub fn every_preference() -> List<Preference> {
  Side.all.flat_map(boundary => {
    Gap.all.flat_map(gap => EmptyNodes.all.map(empty => Preference { boundary, gap, empty }))
  })
}

// Builds the real tree, with each row's number as its value. Siblings with text are given
// backwards, ahead of the empty ones, to show that their order decides nothing.
pub fn real_tree(rows: [Row]) -> Tree<Int> {
  var builder = Builder<Int>.new(0, rows[0].start, rows[0].end)
  var ids = Map<Int, NodeId>()
  ids[0] = builder.root()
  for row in rows {
    parent = ids.get(row.number) else panic("a parent comes before its children")
    given =
      children(rows, row, :include).sorted_by(it => if it.start < it.end { -it.number } else { 0 })
    for child in given {
      ids[child.number] = builder.add(parent, child.number, child.start, child.end)
    }
  }

  builder.finish()
}

fn children(rows: [Row], parent: Row, empty: EmptyNodes) -> List<Row> {
  rows.filter(row => row.parent == parent.number and (empty is :include or row.start < row.end))
}

fn deepest_around(rows: [Row], start: Int, end: Int) -> Row? {
  rows.last_where(row => row.start <= start and end <= row.end)
}

fn beside(rows: [Row], parent: Row, start: Int, end: Int, preference: Preference) -> Row? {
  candidates = children(rows, parent, preference.empty).filter(row => match preference.gap {
    :parent => false
    :touching => row.end == start or row.start == end
    :previous => row.end <= start
    :next => row.start >= end
    :nearest => true
  })

  // By distance, then by side, and then by which has fewer siblings in between.
  candidates.min_by(row => if row.end <= start {
    (start - row.end, preference.boundary is :right, -row.number)
  } else {
    (row.start - end, preference.boundary is :left, row.number)
  })
}

pub fn node_at(rows: [Row], offset: Int, preference: Preference) -> Row? {
  if not rows[0].start <= offset <= rows[0].end { return none }

  empty_leaves = rows.filter(row => {
    row.start == offset and row.end == offset and children(rows, row, :include).is_empty()
  })

  if preference.empty is :include and not empty_leaves.is_empty() {
    return empty_leaves[if preference.boundary is :left { 0 } else { empty_leaves.size - 1 }]
  }

  character = if preference.boundary is :left { offset - 1 } else { offset }
  var found = deepest_around(rows, character, character + 1) else rows[0]
  while beside(rows, found, offset, offset, preference) is some(child) { found = child }
  found
}

pub fn snap(rows: [Row], rough_start: Int, rough_end: Int, preference: Preference) -> List<Row> {
  if rough_start < rough_end and (rough_end <= rows[0].start or rough_start >= rows[0].end) {
    return []
  }

  (start, end) = (max(rough_start, rows[0].start), min(rough_end, rows[0].end))
  if start > end { return [] }
  if start == end {
    return [node_at(rows, start, preference) else panic("it's in the root")]
  }

  around = deepest_around(rows, start, end) else panic("it's in the root")
  if around.start == start and around.end == end { return [around] }

  reached = children(rows, around, preference.empty).filter(row => {
    max(row.start, start) < min(row.end, end) or (start <= row.start and row.end <= end)
  })

  if reached.is_empty() {
    [beside(rows, around, start, end, preference) else around]
  } else {
    reached
  }
}

pub fn largest_covered_by(rows: [Row], start: Int, end: Int, empty: EmptyNodes) -> List<Row> {
  if start < end and (end <= rows[0].start or start >= rows[0].end) { return [] }

  inside = rows.filter(row => start <= row.start and row.end <= end)
  inside.filter(row => {
    not inside.any(other => other.number == row.parent)
      and (empty is :include or row.start < row.end or row.parent is none)
  })
}

pub fn next_larger(rows: [Row], start: Int, end: Int, preference: Preference) -> Row? {
  larger =
    rows.filter(row => row.start <= start and end <= row.end and row.end - row.start > end - start)
  if start < end {
    return larger.min_by(row => (row.end - row.start, -row.number))
  }

  found = try node_at(rows, start, Preference { ..preference, empty: :skip })
  larger.last_where(row => leads_to(rows, row, found))
}

// Returns the node that a selection grows by, and what's selected then.
pub fn grow(rows: [Row], selected: Span, preference: Preference) -> (Row, Span)? {
  if next_larger(rows, selected.start, selected.end, preference) is some(row) {
    return (row, Span { start: row.start, end: row.end })
  }

  var start = selected.start, end = selected.end
  while start > rows[0].start { start -= 1 }
  while end < rows[0].end { end += 1 }
  if selected == Span { start, end } { none } else { (rows[0], Span { start, end }) }
}

fn leads_to(rows: [Row], ancestor: Row, row: Row) -> Bool {
  row == ancestor or (row.parent is some(parent) and leads_to(rows, ancestor, rows[parent]))
}
