// The graph of rows that are used together. One edge joins all the rows of a transaction, and not
// each pair of them, so the graph is no larger than the workload however wide a transaction is.
import ./transaction { RowId }
import ./workload { Workload }

// Two or more rows, and the number of transactions that use exactly those.
pub data Edge { rows: List<RowId>, weight: Int }

pub type UsageGraph {
  pub readonly edges: List<Edge>,
  pub readonly edges_of_row: List<List<Size>>,  // Positions in `edges`.
}

pub fn UsageGraph.of(workload: Workload) -> UsageGraph {
  var weights = Map<List<RowId>, Int>()
  for transaction in workload.transactions {
    if transaction.rows.size > 1 { weights.increment(transaction.rows) }
  }

  edges = weights.map((rows, weight) => Edge { rows, weight })
  var edges_of_row = List.filled(workload.placement.size, List<Size>())
  for at, edge in edges {
    for row in edge.rows { edges_of_row[row].push(at) }
  }

  UsageGraph { edges, edges_of_row }
}

test "transactions on the same rows add up to one edge, and one on a single row makes none" {
  graph = UsageGraph.of(workload.parse("""
    node east 3
    row ann east 0
    row bo east 0
    row cy east 0
    txn read ann; read bo
    txn transfer bo ann 1
    txn read cy
    txn read cy; read bo; read ann
    """))
  expect graph.edges == [Edge { rows: [0, 1], weight: 2 }, Edge { rows: [0, 1, 2], weight: 1 }]
  expect graph.edges_of_row == [[0, 1], [0, 1], [1]]
}
