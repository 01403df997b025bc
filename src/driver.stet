// The database's clients. Each takes the workload's next transaction when its last one is decided.
import ./crossings
import ./messages { Outbox, Reply, Submission }
import ./store { TransactionId }
import ./workload { NodeId, Placement, Workload }

pub type ClientCount = Int where it >= 1

// A transaction keeps its coordinator when it's sent again, or two nodes could each decide it.
type Pending { coordinator: NodeId, submission: Submission, started_at: Int }

pub type Driver {
  workload: read Workload,
  clients: ClientCount,
  routing: Placement,  // Where the clients take each row to be.
  next_id: TransactionId = 0,
  pending: Map<TransactionId, Pending> = Map(),
  pub readonly latencies: List<Int> = [],  // From submission to reply, for each transaction.
}

pub fn Driver.new(workload: Workload, clients: ClientCount) -> Driver {
  Driver { workload, clients, routing: workload.placement }
}

pub fn Driver.is_done(self) -> Bool { @latencies.size == @workload.transactions.size }

pub fn Driver.receive(edit self, reply: Reply, now: Int, edit out: Outbox) {
  match reply {
    :decided(id) => if @pending.swap_remove(id) is some(finished) {
      @latencies.push(now - finished.started_at)
      @start_more(now, edit out)
    }
  }
}

// The first tick starts the work.
pub fn Driver.tick(edit self, now: Int, edit out: Outbox) {
  for _, each in @pending { out.send(each.coordinator, :submit(each.submission)) }
  @start_more(now, edit out)
}

fn Driver.start_more(edit self, now: Int, edit out: Outbox) {
  while @pending.size < @clients {
    transaction = @workload.transactions.get(@next_id) else return
    coordinator = crossings.best_site(transaction.rows, @routing).node
    submission = Submission {
      id: @next_id,
      transaction,
      route: transaction.rows.map(row => @routing[row]),
    }

    out.send(coordinator, :submit(submission))
    @pending[@next_id] = Pending { coordinator, submission, started_at: now }
    @next_id += 1
  }
}
