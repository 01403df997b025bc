// One database node. It reacts to a message, a timer or a restart, and knows nothing of the
// network.
import ./coordinator { Coordinator }
import ./custody
import ./handover
import ./messages { Message, Outbox }
import ./owner { Owner, Pace }
import ./room { ExtraRoom }
import ./store { Stamp, Store }
import ./transaction { RowId, Values }
import ./workload { Workload }

pub type Node { pub readonly coordinator: Coordinator, pub readonly owner: Owner }
  // A node keeps its store and its log through every message, timer and restart.
  claim every method { @follows(old self) }

pub spec fn Node.follows(self, earlier: Node) -> Bool {
  @owner.node == earlier.owner.node
    and @owner.store.follows(earlier.owner.store)
    and @coordinator.keeps_decisions(earlier.coordinator)
}

// Each node's limit is its own capacity and this much more.
pub spec fn have_limits(nodes: [Node], capacities: [Size], extra: ExtraRoom) -> Bool {
  every at, each in nodes {
    each.owner.store.limit is some(limit)
      and capacities.get(at) == limit.capacity
      and limit.extra == extra
  }
}

// Returns the workload's nodes, each with the rows that it starts with.
pub fn start_all(workload: Workload, pace: Pace, extra_room: ExtraRoom? = none) -> List<Node> {
  claim custody.is_sound(result, workload.placement)
  claim if extra_room is some(extra) { have_limits(result, workload.capacities, extra) }

  var values = List.filled(workload.capacities.size, Values())
  for row, node in workload.placement {
    invariant every id: RowId { id >= row or workload.placement[id] < values.size }
    invariant every at, held in values {
      every id: RowId { held.has(id) == (id < row and workload.placement[id] == at) }
    }

    values[node][row] = workload.values[row]
  }

  List.filled_by(values.size, node => Node {
    coordinator: Coordinator(node),
    owner: Owner(
      node,
      pace,
      Store(values[node], room.limit_of(workload.capacities[node], extra_room)),
    ),
  })
}

pub fn Node.receive(edit self, take message: Message, now: Stamp, edit out: Outbox) {
  claim handover.is_step(old @owner.store, @owner.store, old message)
  claim if (old out).envelopes.is_empty() { handover.may_send_all(@owner, out, old message) }

  match take message {
    :submit(submission) => @coordinator.submit(submission, edit out)
    :grant(grant) => @coordinator.granted(grant, now, edit out)
    :lock(row, locker) => @owner.lock(row, locker, edit out)
    :release(release) => @owner.release(release, edit out)
    :adopt(assignment) => @owner.adopt(assignment, edit out)
    :pull(row) => @owner.pulled(row, edit out)
    :invite(row) => @owner.invited(row, edit out)
    :ship(shipment) => @owner.receive_row(shipment, edit out)
    :stored(row) => @owner.stored(row)
  }
}

// Repeats whatever hasn't been answered.
pub fn Node.tick(edit self, edit out: Outbox) {
  claim handover.is_step(old @owner.store, @owner.store, none)
  claim if (old out).envelopes.is_empty() { handover.may_send_all(@owner, out, none) }

  @coordinator.tick(edit out)
  @owner.tick(edit out)
}

// Loses what was only in memory.
pub fn Node.restart(edit self) {
  claim identical(@owner.store, old @owner.store)
  claim identical(@coordinator.log, old @coordinator.log)

  @coordinator.restart()
  @owner.restart()
}
