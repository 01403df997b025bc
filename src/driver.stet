// The database's clients. Each takes the workload's next transaction when its last one is decided.
// The driver also hands the plan to the nodes.
import ./crossings
import ./custody
import ./intake
import ./messages { Outbox, Reply, Submission }
import ./plan { Move }
import ./room { ExtraRoom }
import ./store { Assignment, TransactionId }
import ./workload { NodeId, Placement, Workload }

pub type ClientCount = Int where it >= 1

// A transaction keeps its coordinator when it's sent again, or two nodes could each decide it.
type Pending { coordinator: NodeId, submission: Submission, started_at: Int }

pub type Driver {
  workload: read Workload,
  clients: ClientCount,
  moves: List<Move>,
  unadopted: Map<NodeId, Assignment>,  // The parts of the plan that nodes have yet to acknowledge.
  routing: Placement,                  // Where the clients take each row to be.
  next_id: TransactionId = 0,
  pending: Map<TransactionId, Pending> = Map(),
  pub readonly latencies: List<Int> = [],  // From submission to reply, for each transaction.
}
  claim every node, assignment in @unadopted {
    custody.are_from(assignment.destinations, node, @workload.placement)
  }
  claim every method { @homes() == (old self).homes() }

// The node that each row started on.
pub spec fn Driver.homes(self) -> [NodeId] { @workload.placement }

// The driver only submits transactions, and tells nodes where to send their own rows.
pub spec fn Driver.may_send_all(self, out: Outbox) -> Bool {
  every envelope in out.envelopes {
    envelope is :to_node(_, :submit(_))
      or (envelope is :to_node(node, :adopt(assignment))
        and custody.are_from(assignment.destinations, node, @homes()))
  }
}

pub fn Driver.new(
  workload: Workload,
  moves: [Move],
  clients: ClientCount,
  extra_room: ExtraRoom? = none,
) -> Driver {
  require moves.all(move => workload.placement.get(move.row) == move.from and move.to != move.from)
  claim result.homes() == workload.placement

  var unadopted = Map<NodeId, Assignment>()
  for move in moves {
    unadopted.get_or_insert(move.from, Assignment {}).destinations[move.row] = move.to
    unadopted.get_or_insert(move.to, Assignment {}).sources[move.row] = move.from
  }

  if extra_room is some(extra) {
    for node, each in intake.for_nodes(workload, moves, extra) { unadopted[node].intake = each }
  }

  Driver { workload, clients, moves, unadopted, routing: workload.placement }
}

pub fn Driver.is_done(self) -> Bool {
  @latencies.size == @workload.transactions.size and @unadopted.is_empty()
}

pub fn Driver.receive(edit self, reply: Reply, now: Int, edit out: Outbox) {
  claim if @may_send_all(old out) { @may_send_all(out) }

  match reply {
    :decided(id) => if @pending.swap_remove(id) is some(finished) {
      @latencies.push(now - finished.started_at)
      @start_more(now, edit out)
    }

    // Once every node knows the plan, new transactions look for each row at its destination.
    :adopted(node) => if @unadopted.swap_remove(node) is not none and @unadopted.is_empty() {
      for move in @moves { @routing[move.row] = move.to }
    }
  }
}

// The first tick starts the work.
pub fn Driver.tick(edit self, now: Int, edit out: Outbox) {
  claim if @may_send_all(old out) { @may_send_all(out) }

  for node, assignment in @unadopted { out.send(node, :adopt(assignment)) }
  for _, each in @pending { out.send(each.coordinator, :submit(each.submission)) }
  @start_more(now, edit out)
}

fn Driver.start_more(edit self, now: Int, edit out: Outbox) {
  claim if @may_send_all(old out) { @may_send_all(out) }

  while @pending.size < @clients {
    transaction = @workload.transactions.get(@next_id) else return
    coordinator = crossings.best_site(transaction.rows, @routing).node
    submission = Submission {
      id: @next_id,
      transaction,
      route: transaction.rows.map(row => @routing[row]),
    }

    out.send(coordinator, :submit(submission))
    @pending[@next_id] = Pending { coordinator, submission, started_at: now }
    @next_id += 1
  }
}
