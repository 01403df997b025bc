// Finds the moves that can't be made without extra room. Take a move, and all the nodes that moves
// join to it, in either direction. They're a *jam* if they all start full, since no row could go
// first. unjam.stet says how the planner avoids those.
import ./plan
import ./room { ExtraRoom }
import ./transaction { RowId }
import ./workload { NodeId, Workload }

// With even one row of extra room, or no limit, a full node can take a row before it sends one.
pub fn can_jam(extra_room: ExtraRoom?) -> Bool { extra_room == 0 }

// These nodes all start full, and no move joins one of them to a node outside.
pub spec fn is_sealed(nodes: Set<NodeId>, workload: Workload, placement: [NodeId]) -> Bool {
  (every node, capacity in workload.capacities {
    if nodes.has(node) { workload.placement.count(each => each == node) >= capacity }
  })
    and every row, from in workload.placement {
      if placement.get(row) is some(to) { nodes.has(from) == nodes.has(to) }
    }
}

// The row moves within a jam.
pub spec fn is_jammed(workload: Workload, placement: [NodeId], row: RowId) -> Bool {
  from = workload.placement.get(row) else return false
  placement.get(row) != from
    and any nodes: Set<NodeId> { nodes.has(from) and is_sealed(nodes, workload, placement) }
}

pub spec fn has_no_jam(workload: Workload, placement: [NodeId]) -> Bool {
  every row: RowId { not is_jammed(workload, placement, row) }
}

pub fn jammed_rows(workload: Workload, placement: [NodeId]) -> List<RowId> {
  require placement.size == workload.placement.size
  claim every row: RowId { result.has(row) == is_jammed(workload, placement, row) }

  sealed = sealed_nodes(workload, placement)
  var jammed = List<RowId>()
  for row, from in workload.placement {
    invariant every each: RowId {
      jammed.has(each) == (each < row and is_jammed(workload, placement, each))
    }

    if placement[row] != from and sealed.has(from) { jammed.push(row) }
  }

  jammed
}

// It has every node that any sealed set has.
spec fn has_all_sealed(found: Set<NodeId>, workload: Workload, placement: [NodeId]) -> Bool {
  every nodes: Set<NodeId> {
    if is_sealed(nodes, workload, placement) {
      every node in 0..workload.capacities.size { not nodes.has(node) or found.has(node) }
    }
  }
}

// Starts from the full nodes, and takes out each one that moves join to a node with room.
fn sealed_nodes(workload: Workload, placement: [NodeId]) -> Set<NodeId> {
  require placement.size == workload.placement.size
  claim is_sealed(result, workload, placement) and has_all_sealed(result, workload, placement)
  claim every from in workload.placement { from < workload.capacities.size }

  loads = plan.rows_per_node(workload.placement, workload.capacities.size)
  var sealed = Set<NodeId>(), to_visit = List<NodeId>()
  for node, capacity in workload.capacities {
    invariant every each: NodeId {
      sealed.has(each) == (each < node and loads[each] >= workload.capacities[each])
        and to_visit.has(each) == (each < node and not sealed.has(each))
    }

    if loads[node] < capacity { to_visit.push(node) } else { sealed.add(node) }
  }

  spec full = sealed
  joined = neighbors(workload.placement, placement, loads.size)
  while to_visit.pop() is some(node) {
    invariant has_all_sealed(sealed, workload, placement)
    invariant every each in sealed { full.has(each) and not to_visit.has(each) }
    invariant every each, others in joined {
      sealed.has(each) or to_visit.has(each) or every other in others { not sealed.has(other) }
    }

    for at, other in joined[node] {
      invariant has_all_sealed(sealed, workload, placement) and not sealed.has(node)
      invariant every each in sealed { full.has(each) and not to_visit.has(each) }
      invariant every each, others in joined {
        each == node
          or sealed.has(each)
          or to_visit.has(each)
          or every next in others { not sealed.has(next) }
      }

      invariant every next in joined[node][..at] { not sealed.has(next) }

      if sealed.swap_remove(other) { to_visit.push(other) }
    }
  }

  prove every row, from in workload.placement {
    sealed.has(from) == sealed.has(placement[row])
  } by {
    prove joined[from].has(placement[row]) and joined[placement[row]].has(from)
  }

  sealed
}

// For each node, the nodes that it sends a row to or gets one from, and itself if it keeps one.
fn neighbors(before: [NodeId], after: [NodeId], node_count: Size) -> List<List<NodeId>> {
  require before.size == after.size
  claim result.size == node_count
  claim every row, from in before { from < node_count and after[row] < node_count }
  claim every row, from in before {
    result[from].has(after[row]) and result[after[row]].has(from)
  }

  claim every node, others in result {
    every other in others {
      any row, from in before {
        (from, after[row]) == (node, other) or (from, after[row]) == (other, node)
      }
    }
  }

  var joined = List.filled(node_count, List<NodeId>())
  for row, from in before {
    joined[from].push(after[row])
    joined[after[row]].push(from)
  }

  joined
}
