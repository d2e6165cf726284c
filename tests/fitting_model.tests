// A slow, plain version of the rule for fitting, which calls none of the package.

// A node with any offsets. In a list of these, a parent comes before its children, and siblings are
// in the order given.
pub data Entry { path: List<Int>, start: Int, end: Int }

// Each addition picks an earlier node as its parent.
pub fn entries_of(root: (Int, Int), additions: [(Int, Int, Int)]) -> List<Entry> {
  var entries: List<Entry> = [Entry { path: [], start: root.0, end: root.1 }]
  for (pick, start, end) in additions {
    parent = entries[pick % entries.size]
    entries.push(Entry { path: parent.path + [child_places(entries, parent).size], start, end })
  }

  entries
}

pub fn is_below(entry: Entry, above: Entry) -> Bool {
  entry.path.size > above.path.size and entry.path[..above.path.size] == above.path
}

pub fn child_places(entries: [Entry], parent: Entry) -> List<Int> {
  List
    .filled_by(entries.size, at => at)
    .filter(at => is_below(entries[at], parent) and entries[at].path.size == parent.path.size + 1)
}

// Returns the ends of the smallest range around a node and its reach.
fn wanted(given: [Entry], entry: Entry) -> (Int, Int) {
  var start = entry.start, end = entry.end
  for below in given.filter(it => is_below(it, entry) and it.start < it.end) {
    start = min(start, below.start)
    end = max(end, below.end)
  }

  (start, end)
}

fn inside(offset: Int, parent: Entry) -> Int {
  if offset < parent.start {
    parent.start
  } else if offset > parent.end {
    parent.end
  } else {
    offset
  }
}

pub fn fitted_entries(given: [Entry]) -> List<Entry> {
  var entries = copy given
  for edit entry in entries {
    if entry.start > entry.end { entry.end = entry.start }
  }

  (root_start, root_end) = wanted(given, entries[0])
  entries[0] = Entry { path: [], start: root_start, end: root_end }
  for at in 0..entries.size { fit_children(edit entries, given, copy entries[at]) }
  entries
}

fn fit_children(edit entries: [Entry], given: [Entry], parent: Entry) {
  for at in child_places(given, parent) {
    entries[at].start = inside(entries[at].start, parent)
    entries[at].end = inside(entries[at].end, parent)
  }

  order = child_places(given, parent).sorted_by(at => (entries[at].start, entries[at].end, at))
  for place in 1..order.size {
    previous_end = entries[order[place - 1]].end
    edit entry = entries[order[place]]
    if entry.start < previous_end { entry.start = previous_end }
    if entry.end < previous_end { entry.end = previous_end }
  }

  for place, at in order {
    (start, end) = wanted(given, entries[at])
    previous_end = order.get(place - 1).map(other => entries[other].end)
    next_start = order.get(place + 1).map(other => entries[other].start)
    edit entry = entries[at]
    while entry.start != start and entry.start != parent.start and entry.start != previous_end {
      entry.start -= 1
    }

    while entry.end != end and entry.end != parent.end and entry.end != next_start {
      entry.end += 1
    }
  }
}
