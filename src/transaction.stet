// What a transaction does to the values of its rows, wherever those rows live.

// A row's position among the workload's rows.
pub type RowId = Size

pub type Amount = Int where it >= 0

pub type Step =
  | look(row: RowId)
  | set(row: RowId, value: Int)
  | add(row: RowId, change: Int)
  | transfer(from: RowId, to: RowId, amount: Amount)

// Why a transaction changed nothing.
pub table Abort | reason: Str {
  insufficient  | "too little to transfer"
  overflow      | "a value is out of range"
}

pub type Values = Map<RowId, Int>

pub type Transaction {
  pub readonly steps: List<Step>,

  // Each row that the steps name, once, in rising order. Locking them in this order is what rules
  // out deadlock.
  pub readonly rows: List<RowId>,
}
  claim every row: RowId { @rows.has(row) == @steps.any(step => step.names(row)) }
  claim every at in 1..@rows.size { @rows[at - 1] < @rows[at] }

pub spec fn Step.names(self, row: RowId) -> Bool {
  match self {
    :look(named) | :set(named, _) | :add(named, _) => row == named
    :transfer(from, to, _) => row == from or row == to
  }
}

pub fn Transaction.new(take steps: List<Step>) -> Transaction {
  claim result.steps == old steps

  var rows = List<RowId>()
  for at, step in steps {
    invariant every row: RowId { rows.has(row) == steps[..at].any(each => each.names(row)) }

    match step {
      :look(row) | :set(row, _) | :add(row, _) => rows.push(row)
      :transfer(from, to, _) => rows.extend([from, to])
    }
  }

  rows.sort()
  rows.dedup()
  Transaction { steps, rows }
}

// What running a transaction alone leaves in a whole database, whose values are indexed by RowId.
pub spec data Outcome { abort: Abort?, database: List<Int> }

// A transaction that aborts changes nothing.
pub spec fn run_alone(steps: [Step], database: [Int]) -> Outcome {
  outcome = until_abort(steps, database)
  if outcome.abort is none { outcome } else { Outcome { abort: outcome.abort, database } }
}

// Takes the steps in order, as far as the first that can't be taken.
spec fn until_abort(steps: [Step], database: [Int]) -> Outcome {
  claim result.database.size == database.size

  step = steps.last() else return Outcome { abort: none, database }
  before = until_abort(steps[..steps.size - 1], database)
  if before.abort is none { take_step(step, before.database) } else { before }
}

spec fn take_step(step: Step, database: [Int]) -> Outcome {
  match step {
    :look(_) => Outcome { abort: none, database }
    :set(row, value) => write(database, row, value)
    :add(row, change) => write(database, row, value_of(database, row) + change)
    :transfer(from, to, amount) => {
      if value_of(database, from) < amount { return Outcome { abort: :insufficient, database } }

      debited = write(database, from, value_of(database, from) - amount).database
      write(debited, to, value_of(debited, to) + amount)
    }
  }
}

// A spec needs an answer for a row that doesn't exist, though the code would panic.
spec fn value_of(database: [Int], row: RowId) -> Int { database.get(row) else 0 }

spec fn write(database: [Int], row: RowId, value: Int) -> Outcome {
  if value < Int.min_value() or value > Int.max_value() {
    return Outcome { abort: :overflow, database }
  }

  if row >= database.size { return Outcome { abort: none, database } }
  Outcome { abort: none, database: database.with_item_at(row, value) }
}

// `values` has exactly these rows, as they are in the database.
pub spec fn is_view(values: Values, rows: [RowId], database: [Int]) -> Bool {
  (every row in rows { values.has(row) })
    and every row, value in values { rows.has(row) and database.get(row) == value }
}

// Returns the values after all of the steps, or fails with an Abort. `values` has to include each
// of the transaction's rows.
pub fn Transaction.run(self, take values: Values) -> Values {
  // Given its own rows of any database, it does what the transaction would do to that database.
  claim every database: List<Int> {
    if is_view(old values, @rows, database) {
      outcome = run_alone(@steps, database)
      if outcome.abort is some(reason) {
        fails reason
      } else {
        succeeds and is_view(result, @rows, outcome.database)
      }
    }
  }

  for at, step in @steps {
    invariant every database: List<Int> {
      if is_view(old values, @rows, database) {
        outcome = until_abort(@steps[..at], database)
        outcome.abort is none and is_view(values, @rows, outcome.database)
      }
    }

    prove every database: List<Int> {
      abort = until_abort(@steps[..at + 1], database).abort
      abort is none or until_abort(@steps, database).abort == abort
    } by {
      first_abort_stands(@steps, at + 1, database)
    }

    match step {
      :look(_) => {}
      :set(row, value) => values[row] = value
      :add(row, change) => values[row] = values[row].checked_add(change) else fail Abort.overflow
      :transfer(from, to, amount) => {
        if values[from] < amount { fail Abort.insufficient }
        values[from] -= amount
        values[to] = values[to].checked_add(amount) else fail Abort.overflow
      }
    }
  }

  values
}

proof fn first_abort_stands(steps: [Step], count: Int, database: [Int]) {
  require 0 <= count <= steps.size

  spec abort = until_abort(steps[..count], database).abort
  claim abort is none or until_abort(steps, database).abort == abort

  if count < steps.size { first_abort_stands(steps[..steps.size - 1], count, database) }
}

// A transaction changes no row that it doesn't name, and so none that it hasn't locked.
pub proof fn other_rows_are_untouched(steps: [Step], database: [Int], row: RowId) {
  require not steps.any(step => step.names(row))
  claim run_alone(steps, database).database.get(row) == database.get(row)

  if not steps.is_empty() {
    other_rows_are_untouched(steps[..steps.size - 1], database, row)
  }
}

// Transfers neither make nor lose anything, and overdraw no row, whether or not they abort.
pub proof fn transfers_do_no_harm(steps: [Step], database: [Int]) {
  require every step in steps {
    step is :transfer(from, to, _) and max(from, to) < database.size
  }

  require every value in database { Int.min_value() <= value <= Int.max_value() }

  spec after = run_alone(steps, database).database
  claim after.sum() == database.sum()
  claim every row, value in database { min(value, 0) <= after[row] <= Int.max_value() }

  if not steps.is_empty() { transfers_do_no_harm(steps[..steps.size - 1], database) }
}
