// Measures what moving costs, from the notes that nodes make. No node's rules depend on it.
import ./messages { Cause, Note }
import ./store { TransactionId }
import ./transaction { RowId }
import ./workload { NodeId }

pub data Arrival { time: Int, cause: Cause }

// The one row that a transaction needs next, and when a request for it first missed.
type Need { row: RowId, missed_at: Int? = none }

pub type Meter {
  pub readonly arrivals: Map<RowId, Arrival> = Map(),
  pub readonly ignored_copies: Int = 0,
  pub readonly put_off: Set<RowId> = Set(),          // The rows that had a pull put off.
  pub readonly peak_rows: Map<NodeId, Int> = Map(),  // For each node that received a row.

  // How long each transaction waited for rows that were on their way, if it did.
  pub readonly delays: Map<TransactionId, Int> = Map(),
  needs: Map<TransactionId, Need> = Map(),
}

pub fn Meter.new() -> Meter { Meter {} }

pub fn Meter.record(edit self, note: Note, now: Int) {
  match note {
    :needs(next, transaction) => {
      @end_wait(transaction, now)
      if next is some(row) { @needs[transaction] = Need { row } }
    }
    :missed(row, transaction) => @begin_wait(row, transaction, now)
    :installed(row, cause, node, rows_on_disk) => {
      if @arrivals.has(row) { panic("the store installs a row only once") }

      @arrivals[row] = Arrival { time: now, cause }
      edit peak = @peak_rows.get_or_insert(node, 0)
      peak = max(peak, rows_on_disk)
    }
    :put_off(row) => @put_off.add(row)
    :ignored_copy => @ignored_copies += 1
  }
}

// A late or repeated request can miss a row that its transaction has no more need of.
fn Meter.begin_wait(edit self, row: RowId, transaction: TransactionId, now: Int) {
  if @arrivals.has(row) { return }

  edit need = @needs.get(transaction) else return
  if need.row == row and need.missed_at is none { need.missed_at = now }
}

// The wait lasted until the row was installed, unless a grant from before it left came first.
fn Meter.end_wait(edit self, transaction: TransactionId, now: Int) {
  need = @needs.swap_remove(transaction) else return
  since = need.missed_at else return
  until = @arrivals.get(need.row)?.time else now
  @delays.get_or_insert(transaction, 0) += until - since
}

test "a delay adds up a transaction's waits, each from its first miss" {
  var meter = Meter()
  for transaction in 7..=9 { meter.record(:needs(0, transaction), 9) }
  meter.record(:missed(0, 7), 10)
  meter.record(:missed(0, 7), 12)
  meter.record(:missed(0, 8), 13)
  meter.record(:installed(0, :pull, 1, 5), 15)
  meter.record(:missed(0, 9), 16)  // It's forwarded to where the row already is.
  meter.record(:needs(1, 7), 17)
  meter.record(:missed(1, 7), 20)
  meter.record(:installed(1, :background, 1, 4), 21)
  for transaction in 7..=9 { meter.record(:needs(none, transaction), 30) }
  expect meter.delays == Map.of_pairs([(7, 6), (8, 2)])
  expect meter.peak_rows == Map.of_pairs([(1, 5)])
}

test "a transaction stops waiting for a row once it has the row's lock" {
  var meter = Meter()
  meter.record(:needs(0, 7), 0)
  meter.record(:missed(0, 7), 11)
  meter.record(:needs(1, 7), 14)
  meter.record(:missed(0, 7), 15)
  meter.record(:needs(none, 7), 20)
  meter.record(:missed(1, 7), 25)
  for row in 0..2 { meter.record(:installed(row, :background, 1, 2), 40) }
  expect meter.delays == Map.of_pairs([(7, 3)])
}
