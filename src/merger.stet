// Lists of rows that are merged two at a time. A list is known by the position that it, or any list
// that's been merged with it, had at the start.
import graph { UnionFind }
import ./transaction { RowId }

pub type Merger {
  sets: UnionFind = UnionFind(),
  lists: List<List<RowId>>,  // Each is at the root of its set, and the others are empty.
}

pub fn Merger.new(take lists: List<List<RowId>>) -> Merger { Merger { lists } }

// Where this list's rows are now. Lists that have been merged have the same root.
pub fn Merger.root(edit self, list: Size) -> Size { @sets.find(list) }

pub fn Merger.rows(self, root: Size) -> [RowId] { @lists[root] }

// The shorter list goes on the end of the longer, so that no row is copied often.
pub fn Merger.merge(edit self, one: Size, other: Size) {
  (first, second) = (@root(one), @root(other))
  if not @sets.union(first, second) { return }

  var longer = replace(edit @lists[first], []), shorter = replace(edit @lists[second], [])
  if longer.size < shorter.size { swap(edit longer, edit shorter) }
  longer.append(shorter)
  root = @root(first)
  @lists[root] = longer
}

pub fn Merger.into_lists(take self) -> List<List<RowId>> {
  @lists.retain(rows => not rows.is_empty())
  @lists
}

test "a shorter list goes on the end of a longer one, and only once" {
  var merger = Merger([[5], [6], [7, 8]])
  for _ in 0..2 { merger.merge(0, 2) }
  expect merger.into_lists() == [[7, 8, 5], [6]]
}
