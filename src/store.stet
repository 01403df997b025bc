// The rows on one node's disk, with their locks. All of it survives a restart.
import ./transaction { RowId }
import ./workload { NodeId }

// A transaction's position in the workload.
pub type TransactionId = Size

// A transaction's place in the recorded order. It's higher than the stamp of any row that it used.
pub type Stamp = Int

// A transaction that has a lock or wants one, and the node that decides it.
pub data Locker { transaction: TransactionId, coordinator: NodeId }

pub data Row { value: Int, stamp: Stamp = 0, holder: Locker? = none }

pub type Store {
  pub readonly rows: Map<RowId, Row>,
  pub readonly locked: Set<RowId>,  // An index, so that a timer needn't look at every row.
}
  claim every id: RowId {
    @locked.has(id) == (@rows.get(id) is some(row) and row.holder is not none)
  }

pub fn Store.new() -> Store { Store { rows: Map(), locked: Set() } }

// Adds one of the rows that the node starts with.
pub fn Store.load(edit self, id: RowId, value: Int) {
  require not @rows.has(id)

  @rows[id] = Row { value }
}

// Returns whether `locker` now has the lock. It's safe to repeat.
pub fn Store.lock(edit self, id: RowId, locker: Locker) -> Bool {
  require @rows.has(id)
  spec before = (old @rows)[id]
  claim result == (before.holder is none or before.holder == locker)
  claim @rows.get(id) == if result { Row { ..before, holder: locker } } else { before }
  claim every other: RowId { other == id or @rows.get(other) == (old @rows).get(other) }

  edit row = @rows[id]
  if row.holder is some(holder) { return holder == locker }

  row.holder = locker
  @locked.add(id)
  true
}

// Writes a decided transaction's value, and frees its lock. A late copy of its request can lock the
// row for it a second time, and then the stamp keeps the old value from being written again.
pub fn Store.release(edit self, id: RowId, transaction: TransactionId, value: Int, stamp: Stamp) {
  require @rows.has(id)
  spec before = (old @rows)[id]
  claim @rows.get(id)
    == if before.holder?.transaction != transaction {
      before
    } else if stamp > before.stamp {
      Row { value, stamp }
    } else {
      Row { ..before, holder: none }
    }

  claim every other: RowId { other == id or @rows.get(other) == (old @rows).get(other) }

  edit row = @rows[id]
  if row.holder?.transaction != transaction { return }

  row = if stamp > row.stamp { Row { value, stamp } } else { Row { ..row, holder: none } }
  _ = @locked.swap_remove(id)
}
