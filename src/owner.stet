// A node's rules for the rows that it holds: who gets each lock next, and how rows move to and from
// other nodes. A row is sent in the background when its turn comes, or at once if it's pulled.
// Where nodes have a limit, a row's destination sets room aside before it pulls or invites the row,
// and its source waits to be asked.
import sorted { SortedMap }
import ./handover
import ./messages { Cause, Grant, Outbox, Release, Shipment }
import ./store { Assignment, Locker, Store, TransactionId }
import ./transaction { RowId }
import ./workload { NodeId }

// The transactions that want one row, each with its coordinator. The oldest goes first.
type Queue = SortedMap<TransactionId, NodeId>

// How many rows a node's background move may have on their way at once.
pub type Pace = Int where it >= 1

pub type Owner {
  pub readonly node: NodeId,
  pace: Pace,
  pub readonly store: Store,  // On disk.
  waiting: Map<RowId, Queue> = Map(),  // In memory. No queue is empty.
  cursor: Size = 0,  // In memory. How far the background move is through the store's destinations.
  quota: Int = 0,  // In memory. How many more invited rows may leave before the next timer.
}
  claim every method { @store.follows(old @store) }

pub fn Owner.new(node: NodeId, pace: Pace, take store: Store) -> Owner {
  Owner { node, pace, store }
}

// Each waiting transaction's coordinator asks again.
pub fn Owner.restart(edit self) {
  @waiting.clear()
  @cursor = 0
  @quota = 0
}

// No row is locked, or has yet to finish moving here.
pub fn Owner.is_settled(self) -> Bool {
  @store.locked.is_empty() and @store.awaited.is_empty() and @store.in_transit.is_empty()
}

pub fn Owner.lock(edit self, row: RowId, locker: Locker, edit out: Outbox) {
  if @store.rows.has(row) {
    if @store.lock(row, locker) { return @send_grant(row, edit out) }
  } else {
    if @store.awaited.get(row) is some(source) {
      @store.reserve(row)

      // Without room the row can't have left, so the transaction uses it where it is.
      if not @store.has_room_for(row) {
        out.note(:put_off(row))
        return out.send(source, :lock(row, locker))
      }
    }

    out.note(:missed(row, locker.transaction))
    if @store.destinations.get(row) is some(to) { return out.send(to, :lock(row, locker)) }
    if not @waiting.has(row) { @request_row(row, edit out) }
  }

  _ = @waiting.get_or_insert_by(row, () => Queue.new()).put(locker.transaction, locker.coordinator)
}

// If the row has left, so has its lock, and its new owner will ask for the release again.
pub fn Owner.release(edit self, release: Release, edit out: Outbox) {
  Release { transaction, row, value, stamp } = release
  if not @store.rows.has(row) { return }

  @store.release(row, transaction, value, stamp)
  @serve_next(row, edit out)
}

pub fn Owner.adopt(edit self, take assignment: Assignment, edit out: Outbox) {
  @store.adopt(assignment)
  out.reply(:adopted(@node))
}

pub fn Owner.pulled(edit self, row: RowId, edit out: Outbox) {
  if @store.rows.has(row) and @store.destinations.has(row) {
    @hand_over(row, :pull, edit out)
  } else if @store.in_transit.has(row) {
    @ship(row, :pull, edit out)
  }
}

// If the pace doesn't let the row go yet, its destination will invite it again.
pub fn Owner.invited(edit self, row: RowId, edit out: Outbox) {
  if @quota == 0 or @store.in_transit.size >= @pace { return }
  if @store.rows.has(row) and @store.destinations.has(row) {
    @quota -= 1
    @hand_over(row, :background, edit out)
  }
}

pub fn Owner.receive_row(edit self, shipment: Shipment, edit out: Outbox) {
  id = shipment.id
  if @store.install(id, shipment.row) {
    out.note(:installed(id, shipment.cause, @node, @store.rows_on_disk()))
    @send_grant(id, edit out)
    @serve_next(id, edit out)
  } else if @store.rows.has(id) {
    out.note(:ignored_copy)
  }

  // A node that doesn't have the plan yet hasn't kept the row, so its source has to send it again.
  if @store.rows.has(id) { out.send(shipment.source, :stored(id)) }
}

pub fn Owner.stored(edit self, row: RowId) { @store.forget(row) }

// A coordinator answers a grant with a release once it has decided. So repeating the grants makes
// up for a lost grant, a lost release, and a lock that a late request took by mistake.
pub fn Owner.tick(edit self, edit out: Outbox) {
  claim handover.keeps_rules(old self, self, none, old out, out)

  for row in @store.locked {
    invariant handover.keeps_rules(old self, self, none, old out, out)

    @send_grant(row, edit out)
  }

  for row, _ in @waiting {
    invariant handover.keeps_rules(old self, self, none, old out, out)

    @request_row(row, edit out)
  }

  @move_in_background(edit out)
}

// Pulls a row, if it's one that this node is waiting for.
fn Owner.request_row(self, row: RowId, edit out: Outbox) {
  if @store.awaited.get(row) is some(source) { out.send(source, :pull(row)) }
}

// This also sends again any pulled row that isn't acknowledged, since it may have been lost.
fn Owner.move_in_background(edit self, edit out: Outbox) {
  claim handover.keeps_rules(old self, self, none, old out, out)

  for row, _ in @store.in_transit {
    invariant handover.keeps_rules(old self, self, none, old out, out)

    @ship(row, :background, edit out)
  }

  if @store.limit is not none {
    @quota = @pace
    return @invite_rows(edit out)
  }

  while @store.in_transit.size < @pace and @cursor < @store.destinations.size {
    invariant handover.keeps_rules(old self, self, none, old out, out)
    invariant every id, kept in @store.rows { (old @store).rows.get(id) == kept }

    row = @store.destinations.key_at(@cursor)
    @cursor += 1
    if @store.rows.has(row) { @hand_over(row, :background, edit out) }
  }
}

// This sets aside only about as much room as the sources can fill at their pace, which leaves the
// rest for pulls.
fn Owner.invite_rows(edit self, edit out: Outbox) {
  claim handover.keeps_rules(old self, self, none, old out, out)

  while @store.reserved.size / @store.intake.lanes < @pace {
    invariant handover.keeps_rules(old self, self, none, old out, out)

    if not @store.reserve_next() { break }
  }

  for row in @store.reserved {
    if not @waiting.has(row) { out.send(@store.awaited[row], :invite(row)) }
  }
}

// Sends a row away, followed by the transactions that were waiting for it.
fn Owner.hand_over(edit self, row: RowId, cause: Cause, edit out: Outbox) {
  claim handover.keeps_rules(old self, self, none, old out, out)
  claim every id, kept in @store.rows { (old @store).rows.get(id) == kept }

  @store.depart(row)
  spec departed = @store
  @ship(row, cause, edit out)
  queue = @waiting.swap_remove(row) else return
  for (transaction, coordinator) in queue.pairs() {
    invariant identical(@store, departed)
    invariant handover.keeps_rules(old self, self, none, old out, out)

    @lock(row, Locker { transaction, coordinator }, edit out)
  }
}

fn Owner.ship(self, id: RowId, cause: Cause, edit out: Outbox) {
  shipment = Shipment { id, row: @store.in_transit[id], source: @node, cause }
  out.send(@store.destinations[id], :ship(shipment))
}

fn Owner.serve_next(edit self, row: RowId, edit out: Outbox) {
  if @store.locked.has(row) { return }

  edit queue = @waiting.get(row) else return
  oldest = queue.pop_first() else panic("no queue is empty")
  if queue.is_empty() { _ = @waiting.swap_remove(row) }
  @lock(row, Locker { transaction: oldest.key, coordinator: oldest.value }, edit out)
}

// Tells whoever has the row's lock, if anyone does.
fn Owner.send_grant(self, row: RowId, edit out: Outbox) {
  store.Row { value, stamp, holder } = @store.rows[row]
  Locker { transaction, coordinator } = holder else return
  out.send(coordinator, :grant(Grant { transaction, row, owner: @node, value, stamp }))
}
