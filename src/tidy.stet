// Takes the wasted moves out of a placement, without overfilling a node.
import ./layout { Layout }
import ./transaction { RowId }
import ./usage { UsageGraph }
import ./workload { NodeId, Placement }

// This never adds a crossing.
pub fn remove_waste(edit layout: Layout, graph: UsageGraph, original: Placement) {
  undo_needless_moves(edit layout, graph, original)

  // This changes no node's load and starts no move, so it makes no move needless.
  send_lone_rows_directly(edit layout, graph, original)
}

// Any lone row can take another's place. So each node fills the places that lone rows moved into
// with its own first, and the rest share out what's left. No node then both sends and receives one.
fn send_lone_rows_directly(edit layout: Layout, graph: UsageGraph, original: Placement) {
  var moved = List<RowId>(), places = List.filled(layout.room.size, 0)
  for row, node in layout.placement {
    if node != original[row] and graph.edges_of_row[row].is_empty() {
      moved.push(row)
      places[node] += 1
    }
  }

  var leaving = List<RowId>()
  for row in moved {
    if places[original[row]] == 0 {
      leaving.push(row)
    } else {
      places[original[row]] -= 1
      layout.move(graph, row, original[row])
    }
  }

  var first_free = 0
  for row in leaving {
    while places[first_free] == 0 { first_free += 1 }
    if places[layout.placement[row]] == 0 { layout.move(graph, row, first_free) }
    places[layout.placement[row]] -= 1
  }
}

// Where a move may have become needless: a row's own, those of an edge's rows, or those of the rows
// that wait for room on a node.
type Check = row(RowId) | edge(Size) | node(NodeId)

// `cost` is about how many edges or rows the check visits.
type DueCheck { cost: Int, check: Check }

// The checks that are due, each once. The cheapest comes first, so a popular row or a wide
// transaction is checked after a long chain of rows has gone back, and not after each of them.
type Agenda {
  queue: Heap<DueCheck> = Heap(),
  due: Set<Check> = Set(),
  waiting: List<List<RowId>>,  // For each node, rows that left it and last found it full.
}

fn is_cheaper(a: DueCheck, b: DueCheck) -> Bool { a.cost < b.cost }

fn Agenda.add(edit self, check: Check, cost: Int) {
  if @due.add(check) { @queue.push(DueCheck { cost, check }, is_cheaper) }
}

fn Agenda.next(edit self) -> Check? {
  cheapest = try @queue.pop(is_cheaper)
  _ = @due.swap_remove(cheapest.check)
  cheapest.check
}

// Sends rows back to their original nodes until no move is needless. A row that goes back can make
// another move needless, by the room that it leaves or by the transactions that it shares.
fn undo_needless_moves(edit layout: Layout, graph: UsageGraph, original: Placement) {
  var agenda = Agenda { waiting: List.filled(layout.room.size, List<RowId>()) }
  for row, home in original { undo_if_needless(edit layout, graph, edit agenda, row, home) }

  while agenda.next() is some(check) {
    match check {
      :row(row) => undo_if_needless(edit layout, graph, edit agenda, row, original[row])
      :edge(edge) => for row in graph.edges[edge].rows {
        if layout.placement[row] != original[row] {
          agenda.add(:row(row), graph.edges_of_row[row].size)
        }
      }
      :node(node) => while layout.room[node] > 0 and agenda.waiting[node].pop() is some(row) {
        undo_if_needless(edit layout, graph, edit agenda, row, node)
      }
    }
  }
}

fn undo_if_needless(
  edit layout: Layout,
  graph: UsageGraph,
  edit agenda: Agenda,
  row: RowId,
  home: NodeId,
) {
  away = layout.placement[row]
  if away == home { return }
  if layout.room[home] == 0 { return agenda.waiting[home].push(row) }
  if layout.gain(graph, row, home) < 0 { return }

  layout.move(graph, row, home)
  agenda.add(:node(away), 1)
  for edge in graph.edges_of_row[row] { agenda.add(:edge(edge), graph.edges[edge].rows.size) }
}
