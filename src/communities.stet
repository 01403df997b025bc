// A *community* is a bundle of rows that are mostly used with each other, such as a tenant's. All a
// row's transactions decide which it joins, so the odd one that spans two doesn't merge them.
import ./transaction { RowId }
import ./usage { UsageGraph }

// These keep the time in proportion to the workload, since each row of an edge visits all the rest.
const max_passes = 10
const widest_edge = 32  // A wider edge is ignored here, though its crossings count everywhere else.

// A community is known by the row that started it, which may since have left.
pub type Label = Size

// Starts each row in a community of its own, and lets it join the one that it's used with most, as
// long as that has fewer than `limit` rows.
pub fn find(graph: UsageGraph, limit: Size) -> List<List<RowId>> {
  row_count = graph.edges_of_row.size
  var labels = List.filled_by(row_count, row => Label(row)), sizes = List.filled(row_count, 1)
  for _ in 0..max_passes {
    var has_changed = false
    for row in 0..row_count {
      own = labels[row]
      sizes[own] -= 1
      ties = ties_by_community(graph, labels, row)

      // Between equals the larger one wins, so that the pieces of a tenant merge.
      var best = own, best_rank = (ties.get(own) else 0, sizes[own])
      for label, weight in ties {
        if sizes[label] < limit and (weight, sizes[label]) > best_rank {
          best = label
          best_rank = (weight, sizes[label])
        }
      }

      labels[row] = best
      sizes[best] += 1
      if best != own { has_changed = true }
    }

    if not has_changed { break }
  }

  var members = Map<Label, List<RowId>>()
  for row, label in labels { members.get_or_insert(label, []).push(row) }
  members.values()
}

// How many times the row is used with a row of each community.
fn ties_by_community(graph: UsageGraph, labels: [Label], row: RowId) -> Map<Label, Int> {
  var ties = Map<Label, Int>()
  for_each_tie(graph, row, (other, weight) => { ties.get_or_insert(labels[other], 0) += weight })
  ties
}

// Visits the other rows of each of the row's edges, with that edge's weight.
pub fn for_each_tie(graph: UsageGraph, row: RowId, visit: fn(RowId, Int)) {
  for at in graph.edges_of_row[row] {
    edge = graph.edges[at]
    if edge.rows.size > widest_edge { continue }

    for other in edge.rows {
      if other != row { visit(other, edge.weight) }
    }
  }
}
