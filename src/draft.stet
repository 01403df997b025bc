// A placement that's built up by changes. Each brings some rows to one node, sends away as many of
// that node's as it must, and can be taken back.
import ./jams
import ./layout { Layout }
import ./plan
import ./room { ExtraRoom }
import ./transaction { RowId }
import ./usage { UsageGraph }
import ./workload { NodeId, Placement }

// How many of a full node's rows are asked each time that one of them has to leave.
const rows_to_ask = 4

// Asking a row visits all its edges, so one with more than `few_edges` is only asked so often.
const few_edges = 64
const max_asks = 64

// `gain` is in crossings, and `cost` is how many more rows are away from their original nodes.
pub type Change {
  pub readonly gain: Int = 0,
  pub readonly arrival_gain: Int = 0,  // The part of the gain from before any row made room.
  pub readonly cost: Int = 0,
  pub readonly sources: Map<RowId, NodeId> = Map(),  // Where each row that moved was before.
}

// A way for a row to leave a full node.
data Exit { row: RowId, to: NodeId, gain: Int, cost: Int }

pub type Draft {
  pub readonly layout: Layout,
  pub readonly moved: Int,  // How many rows are away from their original nodes.
  original: Placement,
  with_room: Set<NodeId>,

  // For each node, whether moves that are joined to it are safe from a jam. With no extra room, it
  // has to have a free place, or a part in the moves so far, which have no jam.
  is_jam_safe: List<Bool>,

  // The rows that could go from one node to another, or to any other, with the most willing last.
  leavers: Map<(NodeId, NodeId?), List<RowId>>,
  asks: List<Int>,  // For each row.
}

// With no extra room, the layout mustn't have a jam.
pub fn Draft.new(
  graph: UsageGraph,
  take layout: Layout,
  original: Placement,
  extra_room: ExtraRoom?,
) -> Draft {
  moves = plan.moves_between(original, layout.placement)
  var is_jam_safe = layout.room.map(room => not jams.can_jam(extra_room) or room > 0)
  for move in moves {
    is_jam_safe[move.from] = true
    is_jam_safe[move.to] = true
  }

  nodes = List.filled_by(layout.room.size, node => NodeId(node))
  Draft {
    moved: moves.size,
    original,
    with_room: Set.of(nodes.filter(node => layout.room[node] > 0)),
    is_jam_safe,
    leavers: leavers_of(layout, graph),
    asks: List.filled(original.size, 0),
    layout,
  }
}

fn leavers_of(layout: Layout, graph: UsageGraph) -> Map<(NodeId, NodeId?), List<RowId>> {
  var gains = Map<(NodeId, NodeId?), List<(Int, RowId)>>()
  for row, node in layout.placement {
    savings = layout.savings(graph, row)
    gains.get_or_insert((node, none), []).push((-savings.by_node[node], row))
    if savings.by_node.keys().filter(to => to != node).max_by(to => savings.gain(to)) is some(to) {
      gains.get_or_insert((node, to), []).push((savings.gain(to), row))
    }
  }

  Map.of_pairs(gains.map((route, rows) => (route, rows.sorted().map(each => each.1))))
}

// A row that has already moved can move again for nothing, and gives its move back by going home.
pub fn Draft.cost(self, row: RowId, to: NodeId) -> Int {
  Int(to != @original[row]) - Int(@layout.placement[row] != @original[row])
}

// Returns none, and moves nothing, if it finds no way to make room.
pub fn Draft.gather(edit self, graph: UsageGraph, rows: [RowId], to: NodeId) -> Change? {
  if rows.size > @layout.capacities[to] { return none }

  incoming = rows.filter(row => @layout.placement[row] != to)
  vacated = Set.of(incoming.map(row => @layout.placement[row])).keys()
  var is_jam_safe = @is_jam_safe[to] or vacated.any(node => @is_jam_safe[node])
  candidates = @likely_leavers(to, vacated, incoming.size - @layout.room[to], staying: rows)

  var change = @arrive(graph, incoming, to)
  var exits = candidates.filter_map(row => @best_exit(graph, row, is_jam_safe))
  exits.sort_by(exit => (exit.gain, -exit.cost))
  while @layout.room[to] < 0 {
    exit = exits.pop() else {
      @undo(graph, change)
      return none
    }

    // The rows that left before this one may have taken the room that it wanted.
    current = @best_exit(graph, exit.row, is_jam_safe) else continue
    @extend(graph, edit change, current.row, current.to)
    is_jam_safe = true
  }

  change
}

// A trade between these nodes wouldn't be jammed.
pub fn Draft.can_trade(self, one: NodeId, other: NodeId) -> Bool {
  one != other and (@is_jam_safe[one] or @is_jam_safe[other])
}

// Each set of rows has to be on one node, and the two nodes have to be able to trade, and end
// within their capacities.
pub fn Draft.trade(edit self, graph: UsageGraph, rows: [RowId], leaving: [RowId]) -> Change {
  (from, to) = (@layout.placement[rows[0]], @layout.placement[leaving[0]])
  var change = @arrive(graph, rows, to)
  for row in leaving { @extend(graph, edit change, row, from) }
  change
}

fn Draft.arrive(edit self, graph: UsageGraph, rows: [RowId], to: NodeId) -> Change {
  var change = Change {}
  for row in rows { @extend(graph, edit change, row, to) }
  change.arrival_gain = change.gain
  change
}

pub fn Draft.undo(edit self, graph: UsageGraph, change: Change) {
  for row, source in change.sources { @move(graph, row, source) }
}

pub fn Draft.keep(edit self, change: Change) {
  for row, source in change.sources {
    @is_jam_safe[source] = true
    @is_jam_safe[@layout.placement[row]] = true
  }
}

fn Draft.extend(edit self, graph: UsageGraph, edit change: Change, row: RowId, to: NodeId) {
  change.gain += @layout.gain(graph, row, to)
  change.cost += @cost(row, to)
  change.sources[row] = @layout.placement[row]
  @move(graph, row, to)
}

fn Draft.move(edit self, graph: UsageGraph, row: RowId, to: NodeId) {
  from = @layout.placement[row]
  @moved += @cost(row, to)
  @layout.move(graph, row, to)
  if @layout.room[from] > 0 { @with_room.add(from) }
  if @layout.room[to] <= 0 { _ = @with_room.swap_remove(to) }
}

// The rows to ask when `needed` have to leave a node.
fn Draft.likely_leavers(
  edit self,
  full: NodeId,
  vacated: [NodeId],
  needed: Int,
  staying: [RowId],
) -> List<RowId> {
  if needed <= 0 { return [] }

  var destinations = Set<NodeId?>(), found = Set<RowId>()
  destinations.add(none)
  for node in vacated { destinations.add(node) }
  for node in @with_room {
    if destinations.size >= rows_to_ask { break }
    destinations.add(node)
  }

  for to in destinations {
    edit rows = @leavers.get((full, to)) else continue
    var best = List<RowId>()
    while best.size < needed + rows_to_ask and rows.pop() is some(row) {
      is_spent = @asks[row] >= max_asks
      if @layout.placement[row] == full and not is_spent { best.push(row) }
    }

    rows.extend(best.reversed())
    found.extend(best)
  }

  found.difference(Set.of(staying)).keys()
}

// Unless the change `is_jam_safe` already, the row has to join it to a node that is.
fn Draft.best_exit(edit self, graph: UsageGraph, row: RowId, is_jam_safe: Bool) -> Exit? {
  if graph.edges_of_row[row].size > few_edges { @asks[row] += 1 }
  var also: List<NodeId> = [@original[row]]
  for node in @with_room {
    also.push(node)
    if is_jam_safe or @is_jam_safe[node] { break }
  }

  savings = @layout.savings_with_room(graph, row, also)
  nodes = savings.by_node.keys()
    .filter(node => @layout.room[node] > 0 and (is_jam_safe or @is_jam_safe[node]))
  exits = nodes.map(to => Exit { row, to, gain: savings.gain(to), cost: @cost(row, to) })
  exits.max_by(exit => (exit.gain, -exit.cost))
}
