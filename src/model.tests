// A plain model of the spec's last rule. It shares no code with the nodes.
import ./cluster { Cluster }
import ./transaction { Step }
import ./workload { Placement, Workload }

// Expects that each transaction was decided once, that the decisions and the final values are those
// of running them one at a time in their recorded order, and that each row is where it should be.
pub fn expect_serial_outcome(workload: Workload, cluster: Cluster, placement: Placement) {
  recorded = cluster.nodes.flat_map(node => node.coordinator.log.entry_list())
  expect recorded.map(entry => entry.key).sorted()
    == List.filled_by(workload.transactions.size, id => id)

  var values = copy workload.values
  for entry in recorded.sorted_by(entry => (entry.value.stamp, entry.key)) {
    after = run_alone(workload.transactions[entry.key].steps, values)
    expect (after is none) == (entry.value.abort is not none)
    if after is some(committed) { values = committed }
    for row, value in entry.value.values { expect value == values[row] }
  }

  for row, value in values {
    for id, node in cluster.nodes {
      expect node.owner.store.rows.get(row)?.value
        == if id == placement[row] { value } else { none }
    }
  }

  // No lock or copy is left behind.
  for node in cluster.nodes {
    expect node.owner.store.in_transit.is_empty()
    expect node.owner.store.rows.all((_, row) => row.holder is none)
  }
}

// The samples' values are too small to overflow.
fn run_alone(steps: [Step], take values: List<Int>) -> List<Int>? {
  for step in steps {
    match step {
      :look(_) => {}
      :set(row, value) => values[row] = value
      :add(row, change) => values[row] += change
      :transfer(from, to, amount) => {
        values[from] -= amount
        if values[from] < 0 { return none }
        values[to] += amount
      }
    }
  }

  values
}
