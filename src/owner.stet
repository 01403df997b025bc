// A node's rules for the rows that it holds: who gets each lock next.
import sorted { SortedMap }
import ./messages { Grant, Outbox, Release }
import ./store { Locker, Store, TransactionId }
import ./transaction { RowId }
import ./workload { NodeId }

// The transactions that want one row, each with its coordinator. The oldest goes first.
type Queue = SortedMap<TransactionId, NodeId>

pub type Owner {
  node: NodeId,
  pub readonly store: Store,           // On disk.
  waiting: Map<RowId, Queue> = Map(),  // In memory. No queue is empty.
}

pub fn Owner.new(node: NodeId, take store: Store) -> Owner { Owner { node, store } }

// Each waiting transaction's coordinator asks again.
pub fn Owner.restart(edit self) { @waiting.clear() }

pub fn Owner.lock(edit self, row: RowId, locker: Locker, edit out: Outbox) {
  if @store.lock(row, locker) { return @send_grant(row, edit out) }

  _ = @waiting.get_or_insert_by(row, () => Queue.new()).put(locker.transaction, locker.coordinator)
}

pub fn Owner.release(edit self, release: Release, edit out: Outbox) {
  Release { transaction, row, value, stamp } = release
  @store.release(row, transaction, value, stamp)
  @serve_next(row, edit out)
}

// A coordinator answers a grant with a release once it has decided. So repeating the grants makes
// up for a lost grant, a lost release, and a lock that a late request took by mistake.
pub fn Owner.tick(edit self, edit out: Outbox) {
  for row in @store.locked { @send_grant(row, edit out) }
}

fn Owner.serve_next(edit self, row: RowId, edit out: Outbox) {
  if @store.locked.has(row) { return }

  edit queue = @waiting.get(row) else return
  oldest = queue.pop_first() else panic("no queue is empty")
  if queue.is_empty() { _ = @waiting.swap_remove(row) }
  @lock(row, Locker { transaction: oldest.key, coordinator: oldest.value }, edit out)
}

// Tells whoever has the row's lock, if anyone does.
fn Owner.send_grant(self, row: RowId, edit out: Outbox) {
  store.Row { value, stamp, holder } = @store.rows[row]
  Locker { transaction, coordinator } = holder else return
  out.send(coordinator, :grant(Grant { transaction, row, owner: @node, value, stamp }))
}
