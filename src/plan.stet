// Decides whether to accept a proposed placement. This is the only way to make a Plan, so the
// planner's search doesn't have to be trusted.
import ./crossings { exact_crossings }
import ./jams
import ./room { ExtraRoom }
import ./transaction { RowId }
import ./waste
import ./workload { NodeId, Placement, Workload }

pub data Move { row: RowId, from: NodeId, to: NodeId }

// The most rows that a plan may move. Where this is optional, none is no limit.
pub type MaxMoves = Int where it >= 0

pub type Plan {
  pub readonly placement: Placement,
  pub readonly moves: List<Move>,
  pub readonly crossings_before: Int,
  pub readonly crossings_after: Int,
}

// Each row is on a node that exists, and no node has more rows than its capacity.
pub spec fn is_within_capacity(placement: [NodeId], capacities: [Size]) -> Bool {
  (every node in placement { node < capacities.size }) and every node in 0..capacities.size {
    placement.count(each => each == node) <= capacities[node]
  }
}

// No more rows change node than the limit allows.
pub spec fn is_within_moves(before: [NodeId], after: [NodeId], max_moves: MaxMoves?) -> Bool {
  most = max_moves else return true
  rows_changed(before, after) <= most
}

pub spec fn rows_changed(before: [NodeId], after: [NodeId]) -> Int {
  range_list(0, before.size).count(row => before.get(row) != after.get(row))
}

pub fn accept(
  workload: Workload,
  proposed: Placement,
  extra_room: ExtraRoom? = none,
  max_moves: MaxMoves? = none,
) -> Plan? {
  spec before = exact_crossings(workload.transactions, workload.placement)
  spec after = exact_crossings(workload.transactions, proposed)

  // A jam only matters with no extra room. That's spelled out here, so that it checks jams.can_jam.
  claim (result is not none)
    == (proposed.size == workload.placement.size
      and is_within_capacity(proposed, workload.capacities)
      and after < before
      and waste.has_no_needless_move(workload, proposed)
      and waste.relays_no_lone_row(workload, proposed)
      and (extra_room != 0 or jams.has_no_jam(workload, proposed))
      and is_within_moves(workload.placement, proposed, max_moves))
  claim if result is some(plan) {
    plan.placement == proposed
      and plan.crossings_before == before
      and plan.crossings_after == after
      and are_moves_between(plan.moves, workload.placement, proposed)
      and plan.moves.size == rows_changed(workload.placement, proposed)
  }

  if proposed.size != workload.placement.size or not fits(proposed, workload.capacities) {
    return none
  }

  crossings_before = crossings.total(workload.transactions, workload.placement)
  crossings_after = crossings.total(workload.transactions, proposed)
  if crossings_after >= crossings_before { return none }
  if waste.has_needless_move(workload, proposed) { return none }
  if waste.relays_a_lone_row(workload, proposed) { return none }
  if jams.can_jam(extra_room) and not jams.jammed_rows(workload, proposed).is_empty() {
    return none
  }

  moves = moves_between(workload.placement, proposed)
  if max_moves is some(most) and moves.size > most { return none }

  Plan { placement: proposed, moves, crossings_before, crossings_after }
}

fn fits(placement: [NodeId], capacities: [Size]) -> Bool {
  claim result == is_within_capacity(placement, capacities)

  if placement.any(node => node >= capacities.size) { return false }

  loads = rows_per_node(placement, capacities.size)
  for node, capacity in capacities {
    if loads[node] > capacity { return false }
  }

  true
}

pub fn rows_per_node(placement: [NodeId], node_count: Size) -> List<Int> {
  claim result.size == node_count
  claim every node in 0..node_count { result[node] == placement.count(each => each == node) }

  var loads = List.filled(node_count, 0)
  for node in placement { loads[node] += 1 }
  loads
}

// There's one move for each row whose node changes, from its old node to its new one, and no other.
pub spec fn are_moves_between(moves: [Move], before: [NodeId], after: [NodeId]) -> Bool {
  (every move in moves {
    before.get(move.row) == move.from and after.get(move.row) == move.to
  })
    and every row in 0..before.size {
      moves.count(move => move.row == row) == if before.get(row) == after.get(row) { 0 } else { 1 }
    }
}

pub fn moves_between(before: [NodeId], after: [NodeId]) -> List<Move> {
  require before.size == after.size
  claim are_moves_between(result, before, after)
  claim result.size == rows_changed(before, after)

  var moves = List<Move>()
  for row, from in before {
    if from != after[row] { moves.push(Move { row, from, to: after[row] }) }
  }

  moves
}
