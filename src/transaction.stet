// What a transaction does to the values of its rows, wherever those rows live.

// A row's position among the workload's rows.
pub type RowId = Size

pub type Amount = Int where it >= 0

pub type Step =
  | look(row: RowId)
  | set(row: RowId, value: Int)
  | add(row: RowId, change: Int)
  | transfer(from: RowId, to: RowId, amount: Amount)

// Why a transaction changed nothing.
pub table Abort | reason: Str {
  insufficient  | "too little to transfer"
  overflow      | "a value is out of range"
}

pub type Values = Map<RowId, Int>

pub type Transaction {
  pub readonly steps: List<Step>,

  // Each row that the steps name, once, in rising order. Locking them in this order is what rules
  // out deadlock.
  pub readonly rows: List<RowId>,
}

pub fn Transaction.new(take steps: List<Step>) -> Transaction {
  var rows = List<RowId>()
  for step in steps {
    match step {
      :look(row) | :set(row, _) | :add(row, _) => rows.push(row)
      :transfer(from, to, _) => rows.extend([from, to])
    }
  }

  rows.sort()
  rows.dedup()
  Transaction { steps, rows }
}

// Returns the values after all of the steps, or fails with an Abort. `values` has to include each
// of the transaction's rows.
pub fn Transaction.run(self, take values: Values) -> Values {
  for step in @steps {
    match step {
      :look(_) => {}
      :set(row, value) => values[row] = value
      :add(row, change) => values[row] = values[row].checked_add(change) else fail Abort.overflow
      :transfer(from, to, amount) => {
        if values[from] < amount { fail Abort.insufficient }
        values[from] -= amount
        values[to] = values[to].checked_add(amount) else fail Abort.overflow
      }
    }
  }

  values
}
