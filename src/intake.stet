// Says which of its incoming rows a node may give room to, so that every move can still be made.
//
// A row that comes in takes a free place, and leaves one on its source. A node that ends with room
// can't run out for good. Nodes that end full can, if their last free place gets away while they
// still have to trade in a ring. So the nodes are ranked, such that each that ends full gets a row
// from an earlier one. Such a row is an *exit*, and a node doesn't admit its last exit until it has
// room for all its other rows.
//
// Suppose that the moves then got stuck. Each node that still awaits a row would be full, and so
// have at least as many rows left to send as to get. All of those go to such nodes. So they get
// rows only from each other, and they all end full. But the first of them in rank still has an
// exit, which comes from an earlier node.
import graph { Graph }
import ./plan { Move }
import ./room { ExtraRoom, Limit }
import ./transaction { RowId }
import ./workload { NodeId, Workload }

pub type Intake {
  unadmitted: Set<RowId> = Set(),
  exits: Set<RowId> = Set(),  // Those that aren't admitted. A node that ends with room needs none.
  queue: Deque<RowId> = Deque(),  // The order of the background move.

  // How many sources, each at full pace, have to feed this node for it not to be the last to
  // finish.
  pub readonly lanes: Int = 1,
}

pub fn Intake.new() -> Intake { Intake {} }

// Returns an intake for each node that gets a row. The moves have to be those of an accepted plan.
pub fn for_nodes(workload: Workload, moves: [Move], extra_room: ExtraRoom) -> Map<NodeId, Intake> {
  var loads = plan.rows_per_node(workload.placement, workload.capacities.size)
  var sent = List.filled(loads.size, 0), turns = Map<RowId, Int>()
  for move in moves {
    loads[move.from] -= 1
    loads[move.to] += 1
    turns[move.row] = sent[move.from]
    sent[move.from] += 1
  }

  ends_full =
    List.filled_by(loads.size, node => loads[node] - workload.capacities[node] == extra_room)
  ranks = rank_nodes(moves, ends_full)
  var intakes = Map<NodeId, Intake>()

  // Taking each source's rows in their turn spreads a node's lanes over its sources.
  for move in moves.sorted_by(move => turns[move.row]) {
    edit each = intakes.get_or_insert(move.to, Intake())
    each.unadmitted.add(move.row)
    each.queue.push_back(move.row)
    if ends_full[move.to] and ranks[move.from] < ranks[move.to] { each.exits.add(move.row) }
  }

  most_sent = sent.max() else return intakes
  for _, edit each in intakes { each.lanes = each.queue.size.ceil_div(most_sent) }
  intakes
}

// Follows the moves out from the nodes that end with room, which reaches all but those in jams. In
// reverse postorder, only a move that closes a ring is no exit, so nothing else holds a row back.
fn rank_nodes(moves: [Move], ends_full: [Bool]) -> Map<NodeId, Int> {
  var targets = List.filled(ends_full.size, List<Int>()), starts = List<Int>()
  for move in moves {
    if ends_full[move.to] { targets[move.from].push(move.to) }
    if not ends_full[move.from] { starts.push(move.from) }
  }

  // allow(slow-guard): It's one pass over the starts, in each run.
  postorder = Graph.of_lists(targets).postorder(starts)
  var ranks = Map<NodeId, Int>()
  for rank, node in postorder.reversed() { ranks[node] = rank }
  ranks
}

// Returns whether the row gets a place. `used` counts the places that are taken or set aside.
pub fn Intake.admit(edit self, row: RowId, limit: Limit, used: Int) -> Bool {
  claim if result { used < limit.capacity + limit.extra }

  is_last_exit = @exits.size == 1 and @exits.has(row)
  needed = if is_last_exit { @unadmitted.size } else { 1 }
  if not @unadmitted.has(row) or not limit.allows(used + needed) { return false }

  _ = @unadmitted.swap_remove(row)
  _ = @exits.swap_remove(row)
  true
}

// Admits the background move's next row, unless there's no room or no row is left.
pub fn Intake.admit_next(edit self, limit: Limit, used: Int) -> RowId? {
  claim if result is not none { used < limit.capacity + limit.extra }

  while limit.allows(used + 1) and @queue.pop_front() is some(row) {
    if @admit(row, limit, used) { return row }
    if @unadmitted.has(row) { @queue.push_back(row) }  // It's the last exit.
  }

  none
}
