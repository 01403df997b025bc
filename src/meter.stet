// Measures what moving costs, from the notes that nodes make. No node's rules depend on it.
import ./messages { Cause, Note }
import ./store { TransactionId }
import ./transaction { RowId }
import ./workload { NodeId }

pub data Arrival { time: Int, cause: Cause }

pub type Meter {
  pub readonly arrivals: Map<RowId, Arrival> = Map(),
  pub readonly ignored_copies: Int = 0,
  pub readonly peak_rows: Map<NodeId, Int> = Map(),  // For each node that received a row.

  // How long each transaction waited for rows that were on their way, if it did.
  pub readonly delays: Map<TransactionId, Int> = Map(),
  waiting_since: Map<RowId, Map<TransactionId, Int>> = Map(),
}

pub fn Meter.new() -> Meter { Meter {} }

// A wait runs from a transaction's first request that misses the row until the row is installed.
pub fn Meter.record(edit self, note: Note, now: Int) {
  match note {
    :missed(row, transaction) => if not @arrivals.has(row) {
      _ = @waiting_since.get_or_insert(row, Map()).get_or_insert(transaction, now)
    }
    :installed(row, cause, node, rows_on_disk) => {
      if @arrivals.has(row) { panic("the store installs a row only once") }

      @arrivals[row] = Arrival { time: now, cause }
      edit peak = @peak_rows.get_or_insert(node, 0)
      peak = max(peak, rows_on_disk)
      waits = @waiting_since.swap_remove(row) else return
      for transaction, since in waits { @delays.get_or_insert(transaction, 0) += now - since }
    }
    :ignored_copy => @ignored_copies += 1
  }
}

test "a delay adds up a transaction's waits, each from its first miss" {
  var meter = Meter()
  meter.record(:missed(0, 7), 10)
  meter.record(:missed(0, 7), 12)
  meter.record(:missed(0, 8), 13)
  meter.record(:installed(0, :pull, 1, 5), 15)
  meter.record(:missed(0, 9), 16)  // It's forwarded to where the row already is.
  meter.record(:missed(1, 7), 20)
  meter.record(:installed(1, :background, 1, 4), 21)
  expect meter.delays == Map.of_pairs([(7, 6), (8, 2)])
  expect meter.peak_rows == Map.of_pairs([(1, 5)])
}
