import random
import ./samples
import ./workload { Workload }

// Each list of rows is one transaction.
fn found(row_count: Size, transactions: [List<RowId>], limit: Size) -> List<List<RowId>> {
  sample = Workload {
    placement: List.filled(row_count, 0),
    transactions: transactions.map(rows => samples.reading(rows)),
  }

  find(UsageGraph.of(sample), limit)
}

test "a transaction that spans two communities doesn't join them, though there's room" {
  expect found(7, [[0, 1, 2], [0, 1, 2], [2, 3], [3, 4, 5], [3, 4, 5]], limit: 7)
    == [[0, 1, 2], [3, 4, 5], [6]]
}

test "a row goes with the community that it's used with most in all" {
  bundles: List<List<RowId>> = [[0, 1, 2], [3, 4, 5]]
  expect found(7, bundles.repeat(5) + [[0, 6], [0, 6], [3, 6], [4, 6], [5, 6]], limit: 7)
    == [[0, 1, 2], [3, 4, 5, 6]]
}

test "each row is in one community, and none is over the limit" (seed: u32) {
  var rng = random.new(seed)
  sample = samples.small_workload(edit rng)
  limit = rng.between(1, 8)
  bundles = find(UsageGraph.of(sample), limit)
  expect bundles.flat_map(rows => rows).sorted()
    == List.filled_by(sample.placement.size, row => row)
  expect bundles.all(rows => rows.size <= limit)
}
