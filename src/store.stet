// The rows on one node's disk, with their locks and the progress of their moves. All of it survives
// a restart.
import ./intake { Intake }
import ./room { Limit }
import ./transaction { RowId, Values }
import ./workload { NodeId }

// A transaction's position in the workload.
pub type TransactionId = Size

// A transaction's place in the recorded order. It's higher than the stamp of any row that it used.
pub type Stamp = Int

// A transaction that has a lock or wants one, and the node that decides it.
pub data Locker { transaction: TransactionId, coordinator: NodeId }

pub data Row { value: Int, stamp: Stamp = 0, holder: Locker? = none }

// One node's part of a plan: where each new row comes from, and where each leaving row goes.
pub data Assignment {
  sources: Map<RowId, NodeId> = Map(),
  destinations: Map<RowId, NodeId> = Map(),
  intake: Intake = Intake(),  // Only a node with a limit needs one.
}

pub type Store {
  pub readonly rows: Map<RowId, Row>,
  pub readonly locked: Set<RowId> = Set(),  // An index, so that a timer needn't look at every row.
  pub readonly has_plan: Bool = false,
  pub readonly awaited: Map<RowId, NodeId> = Map(),  // Rows yet to arrive, with their sources.
  pub readonly destinations: Map<RowId, NodeId> = Map(),  // Kept afterward, to forward requests.
  pub readonly in_transit: Map<RowId, Row> = Map(),  // Rows that left, until they're acknowledged.
  pub readonly limit: Limit?,
  pub readonly reserved: Set<RowId> = Set(),  // Awaited rows that have room set aside for them.
  pub readonly intake: Intake = Intake(),
  installs: ProofOnly<List<RowId>> = proof_only([]),
}
  claim every id: RowId {
    @locked.has(id) == (@rows.get(id) is some(row) and row.holder is not none)
  }

  // No row is installed twice, and installing is the only way for a row to appear.
  claim every id in @installs {
    @installs.count(each => each == id) == 1 and not @awaited.has(id)
  }
  claim every method {
    every id, _ in @rows { (old @rows).has(id) or @installs == old @installs + [id] }
  }
  claim every method { (old @installs).is_prefix_of(@installs) }
  claim @has_plan or (@installs.is_empty() and @awaited.is_empty() and @destinations.is_empty())

  // A row that has left, or is yet to arrive, can't be used here.
  claim every id, _ in @rows { not @in_transit.has(id) and not @awaited.has(id) }
  claim every id, _ in @awaited { not @in_transit.has(id) }

  // Nothing undoes a write: a value changes only under a lock, and only to a later stamp.
  claim every method {
    every id, before in old @rows {
      if @rows.get(id) is some(after)
          and (after.value, after.stamp) != (before.value, before.stamp) {
        before.holder is not none and after.stamp > before.stamp
      }
    }
  }

  // A row leaves only by way of `in_transit`, as it was, and is never changed there.
  claim every method {
    every id, row in old @rows { @rows.has(id) or @in_transit.get(id) == row }
  }
  claim every method {
    every id, row in old @in_transit { not @in_transit.has(id) or @in_transit.get(id) == row }
  }

  // A node never holds more than its limit, even once every row that it has room for has come.
  claim if @limit is some(limit) {
    @rows.size + @in_transit.size + @reserved.size <= limit.capacity + limit.extra
  }

  // Room stays set aside until its row has come, since the row may be on its way.
  claim every method {
    every id in old @reserved { @reserved.has(id) or @rows.has(id) }
  }

  claim every method { @follows(old self) }

// This is the earlier store after some more steps, and not a new one or an old copy put in its
// place. The claims above only cover a store's own methods, so whatever holds one claims this too.
pub spec fn Store.follows(self, earlier: Store) -> Bool {
  @remembers_installs(earlier)
    and @keeps_plan(earlier)
    and @keeps_rows(earlier)
    and @limit == earlier.limit
}

pub spec fn Store.has_installed(self, id: RowId) -> Bool { @installs.has(id) }

// No install is forgotten, and a row only appears by being installed for the first time.
spec fn Store.remembers_installs(self, earlier: Store) -> Bool {
  earlier.installs.is_prefix_of(@installs) and every id, _ in @rows {
    earlier.rows.has(id) or (@has_installed(id) and not earlier.has_installed(id))
  }
}

// A plan stays as it is, and a row is awaited until it's installed. No other row is installed.
spec fn Store.keeps_plan(self, earlier: Store) -> Bool {
  if not earlier.has_plan { return true }

  @has_plan and identical(@destinations, earlier.destinations) and every id: RowId {
    if @has_installed(id) == earlier.has_installed(id) {
      @awaited.get(id) == earlier.awaited.get(id)
    } else {
      earlier.awaited.has(id)
    }
  }
}

// Each row is here with none of its writes undone, unless the plan moves it. None comes in again.
spec fn Store.keeps_rows(self, earlier: Store) -> Bool {
  every id, before in earlier.rows {
    (if @rows.get(id) is some(row) { row.is_as_new_as(before) } else { @destinations.has(id) })
      and not @awaited.has(id)
      and @has_installed(id) == earlier.has_installed(id)
  }
}

pub spec fn Row.is_as_new_as(self, other: Row) -> Bool {
  @stamp > other.stamp or (@stamp == other.stamp and @value == other.value)
}

// So what holds of each step holds of a whole run.
pub proof fn following_carries_over(first: Store, second: Store, third: Store) {
  require second.follows(first), third.follows(second)
  claim third.follows(first)
}

// Once a row is installed, every later store refuses it, since `install` only takes awaited rows.
pub proof fn is_never_awaited_again(earlier: Store, later: Store, id: RowId) {
  require earlier.has_installed(id), later.follows(earlier)
  claim later.has_installed(id) and not later.awaited.has(id)
}

pub fn Store.new(values: Values, limit: Limit? = none) -> Store {
  claim every id: RowId {
    result.rows.get(id) == values.get(id).map(value => Row { value })
  }

  claim not result.has_plan
  claim result.limit == limit

  var rows = Map<RowId, Row>()
  for id, value in values { rows[id] = Row { value } }
  if limit is some(given) and not given.allows(rows.size) {
    panic("a workload's rows fit their nodes")
  }

  Store { rows, limit }
}

pub fn Store.rows_on_disk(self) -> Int { @rows.size + @in_transit.size }

// Returns whether `locker` now has the lock. It's safe to repeat.
pub fn Store.lock(edit self, id: RowId, locker: Locker) -> Bool {
  require @rows.has(id)
  spec before = (old @rows)[id]
  claim result == (before.holder is none or before.holder == locker)
  claim @rows.get(id) == if result { Row { ..before, holder: locker } } else { before }
  claim every other: RowId { other == id or @rows.get(other) == (old @rows).get(other) }

  edit row = @rows[id]
  if row.holder is some(holder) { return holder == locker }

  row.holder = locker
  @locked.add(id)
  true
}

// Writes a decided transaction's value, and frees its lock. A late copy of its request can lock the
// row for it a second time, and then the stamp keeps the old value from being written again.
pub fn Store.release(edit self, id: RowId, transaction: TransactionId, value: Int, stamp: Stamp) {
  require @rows.has(id)
  spec before = (old @rows)[id]
  claim @rows.get(id)
    == if before.holder?.transaction != transaction {
      before
    } else if stamp > before.stamp {
      Row { value, stamp }
    } else {
      Row { ..before, holder: none }
    }

  claim every other: RowId { other == id or @rows.get(other) == (old @rows).get(other) }

  edit row = @rows[id]
  if row.holder?.transaction != transaction { return }

  row = if stamp > row.stamp { Row { value, stamp } } else { Row { ..row, holder: none } }
  _ = @locked.swap_remove(id)
}

// A node takes part in one plan. A repeat is ignored, or it would await its new rows again.
pub fn Store.adopt(edit self, take assignment: Assignment) {
  if @has_plan { return }
  if assignment.sources.any((id, _) => @rows.has(id) or @in_transit.has(id)) {
    panic("a plan only moves a row to a node that doesn't have it")
  }

  @has_plan = true
  @awaited = assignment.sources
  @destinations = assignment.destinations
  @intake = assignment.intake
}

pub fn Store.has_room_for(self, id: RowId) -> Bool { @limit is none or @reserved.has(id) }

// Sets room aside for an awaited row, if there's any to give it. It's safe to repeat.
pub fn Store.reserve(edit self, id: RowId) {
  limit = @limit else return
  if @intake.admit(id, limit, @rows_on_disk() + @reserved.size) { @reserved.add(id) }
}

// Sets room aside for the background move's next row, and returns whether it could.
pub fn Store.reserve_next(edit self) -> Bool {
  limit = @limit else return false
  id = @intake.admit_next(limit, @rows_on_disk() + @reserved.size) else return false
  @reserved.add(id)
  true
}

// Gives up a row. Its lock goes with it, so a move never has to wait for a transaction.
pub fn Store.depart(edit self, id: RowId) {
  require @rows.has(id), @destinations.has(id)
  claim not @rows.has(id)

  @in_transit[id] = @rows[id]
  _ = @rows.swap_remove(id)
  _ = @locked.swap_remove(id)
}

// Installs the first copy of a row to arrive, whether it was pulled or sent in the background, and
// returns false for any other, or if the row has no room.
pub fn Store.install(edit self, id: RowId, row: Row) -> Bool {
  claim result == ((old @awaited).has(id) and (old self).has_room_for(id))
  claim if result {
    @rows.get(id) == row and @has_installed(id) and not @awaited.has(id)
  } else {
    identical(self, old self)
  }

  if not @awaited.has(id) or not @has_room_for(id) { return false }

  _ = @awaited.swap_remove(id)
  _ = @reserved.swap_remove(id)
  @rows[id] = row
  if row.holder is not none { @locked.add(id) }
  @installs = proof_only(@installs + [id])
  true
}

// Drops the last copy of a row that left, once its destination has it on disk.
pub fn Store.forget(edit self, id: RowId) { _ = @in_transit.swap_remove(id) }
