// A node's rules for running a transaction: lock its rows one at a time, in rising order, decide it
// in one write to the log, and only then free the locks.
import ./messages { Grant, Outbox, Release, Submission }
import ./store { Locker, Stamp, TransactionId }
import ./transaction { Abort, RowId, Transaction, Values, is_view, run_alone }
import ./workload { NodeId }

// `values` is what the transaction leaves in each of its rows.
pub data Decision { stamp: Stamp, abort: Abort?, values: Values }

// It's what the transaction would do if it ran alone on this database.
pub spec fn Decision.is_right(self, transaction: Transaction, database: [Int]) -> Bool {
  outcome = run_alone(transaction.steps, database)
  @abort == outcome.abort and is_view(@values, transaction.rows, outcome.database)
}

type Running {
  submission: Submission,
  grants: Map<RowId, Grant> = Map(),
  next: Size = 0,  // The position of the first row that isn't locked yet.
}
  claim every at, row in @submission.transaction.rows { at >= @next or @grants.has(row) }

pub type Coordinator {
  node: NodeId,
  pub readonly log: Map<TransactionId, Decision> = Map(),  // On disk.
  running: Map<TransactionId, Running> = Map(),            // In memory.
}
  // A decision is final.
  claim every method { @keeps_decisions(old self) }

  // Only `decide` makes one.
  claim every method {
    every id, decision in @log {
      (old @log).has(id) or (last Running.decide returned made and identical(made, decision))
    }
  }

  claim every id, each in @running {
    every _, grant in each.grants { grant.transaction == id }
  }

pub spec fn Coordinator.keeps_decisions(self, earlier: Coordinator) -> Bool {
  every id, decision in earlier.log { @log.get(id) is some(kept) and identical(kept, decision) }
}

// Each answer to a client, and each value sent to a row, is that of a decision in the log.
spec fn Coordinator.has_logged(self, out: Outbox) -> Bool {
  every envelope in out.envelopes {
    match envelope {
      :to_driver(:decided(id)) => @log.has(id)
      :to_node(_, :release(sent)) => @log.get(sent.transaction) is some(decision)
        and decision.values.get(sent.row) == sent.value
        and decision.stamp == sent.stamp
      else => true
    }
  }
}

pub fn Coordinator.new(node: NodeId) -> Coordinator { Coordinator { node } }

// The client submits again, and the locks that the transaction had are still its own.
pub fn Coordinator.restart(edit self) { @running.clear() }

pub fn Coordinator.submit(edit self, take submission: Submission, edit out: Outbox) {
  claim if (old out).envelopes.is_empty() { @has_logged(out) }

  id = submission.id
  if @log.has(id) { return out.reply(:decided(id)) }
  if @running.has(id) { return }

  running = Running { submission }
  running.note_need(edit out)
  running.request_next_lock(@node, edit out)
  @running[id] = running
}

// No lock is freed before its transaction is decided, so even a late grant is still true.
pub fn Coordinator.granted(edit self, grant: Grant, now: Stamp, edit out: Outbox) {
  claim if (old out).envelopes.is_empty() { @has_logged(out) }

  id = grant.transaction
  if @log.get(id) is some(decision) { return decision.release(grant, edit out) }

  edit running = @running.get(id) else return
  if not running.advance(grant) { return }

  running.note_need(edit out)
  if running.next < running.submission.route.size {
    return running.request_next_lock(@node, edit out)
  }

  // Without this, the loop's proof needs the longer search.
  prove every _, each in running.grants { each.transaction == id }

  decision = running.decide(now)
  for _, each in running.grants {
    invariant if (old out).envelopes.is_empty() {
      every envelope in out.envelopes {
        envelope is :to_node(_, :release(sent))
          and sent.transaction == id
          and decision.values.get(sent.row) == sent.value
          and decision.stamp == sent.stamp
      }
    }

    decision.release(each, edit out)
  }

  out.reply(:decided(id))
  @log[id] = decision
  _ = @running.swap_remove(id)
}

pub fn Coordinator.tick(self, edit out: Outbox) {
  for _, running in @running { running.request_next_lock(@node, edit out) }
}

// Records a grant, and returns whether it's the one that the transaction was waiting for. After a
// restart, grants for later rows can come first.
fn Running.advance(edit self, grant: Grant) -> Bool {
  @grants[grant.row] = grant
  waited_at = @next
  while @submission.transaction.rows.get(@next) is some(row) and @grants.has(row) { @next += 1 }
  @next > waited_at
}

fn Running.note_need(self, edit out: Outbox) {
  out.note(:needs(@submission.transaction.rows.get(@next), @submission.id))
}

fn Running.request_next_lock(self, coordinator: NodeId, edit out: Outbox) {
  locker = Locker { transaction: @submission.id, coordinator }
  out.send(@submission.route[@next], :lock(@submission.transaction.rows[@next], locker))
}

// Each grant is for one of the transaction's rows, and has that row's value in this database.
spec fn Running.has_grants_from(self, database: [Int]) -> Bool {
  every row, grant in @grants {
    @submission.transaction.rows.has(row) and database.get(row) == grant.value
  }
}

// The clock only makes stamps easy to read. Their order is right whatever it says, because a stamp
// is above that of each earlier transaction on the same rows.
fn Running.decide(self, now: Stamp) -> Decision {
  spec transaction = @submission.transaction
  proved require every row in transaction.rows { @grants.has(row) }
  claim every _, grant in @grants { result.stamp > grant.stamp }
  claim every database: List<Int> {
    if @has_grants_from(database) { result.is_right(transaction, database) }
  }

  var stamp = now, found = Values()
  for row, grant in @grants {
    invariant every id: RowId {
      found.get(id) == if _rest.has(id) { none } else { @grants.get(id)?.value }
    }

    stamp = max(stamp, grant.stamp + 1)
    found[row] = grant.value
  }

  prove every database: List<Int> {
    if @has_grants_from(database) { is_view(found, transaction.rows, database) }
  }

  values = @submission.transaction.run(found) catch abort {
    return Decision { stamp, abort, values: found }
  }

  Decision { stamp, abort: none, values }
}

fn Decision.release(self, grant: Grant, edit out: Outbox) {
  Grant { transaction, row, owner, .. } = grant
  out.send(owner, :release(Release { transaction, row, value: @values[row], stamp: @stamp }))
}
