// A *group* is rows that may gain by moving together, even if none would alone. A limit on moves is
// spent on groups, and a detour is made by one. They're alternatives to choose from, so they
// overlap, unlike the bundles of bundles.stet. But no row is in many of them, so that trying them
// all takes time in proportion to the workload.
import ./merger { Merger }
import ./transaction { RowId }
import ./usage { Edge, UsageGraph }
import ./workload { NodeId, Placement }

const edges_per_row = 4  // At most this many of a row's edges are groups.
const small_group = 6    // A group of this many rows or fewer is listed each time that it grows.

// They're single rows, the rows of heavy edges, and groups that are grown to at most `limit` rows
// from those that start on one node, or that a proposal sends to one.
pub fn find(
  usage_graph: UsageGraph,
  original: Placement,
  proposals: [Placement],
  limit: Int,
) -> List<List<RowId>> {
  var found = Set<List<RowId>>()
  for row in 0..original.size { found.add([row]) }

  edges = usage_graph.edges.sorted_by(edge => -edge.weight)
  var uses = List.filled(original.size, 0)
  for edge in edges {
    if edge.rows.any(row => uses[row] == edges_per_row) { continue }
    for row in edge.rows { uses[row] += 1 }
    found.add(edge.rows)
  }

  add_grown(edit found, edges, original.map(node => some(node)), limit)
  for proposed in proposals {
    destinations: List<NodeId?> = List.filled_by(
      original.size,
      row => if proposed[row] == original[row] { none } else { proposed[row] },
    )
    add_grown(edit found, edges, destinations, limit)
  }

  found.keys()
}

// Takes the edges in order, and joins those of their rows that have the same entry in `nodes`.
fn add_grown(edit found: Set<List<RowId>>, edges: [Edge], nodes: [NodeId?], limit: Int) {
  var merger = Merger(List.filled_by(nodes.size, row => [row]))
  for edge in edges {
    var latest = Map<NodeId, RowId>()
    for row in edge.rows {
      node = nodes[row] else continue
      (one, other) = (merger.root(row), merger.root(latest.get(node) else row))
      latest[node] = row
      size = merger.rows(one).size + merger.rows(other).size
      if one == other or size > limit { continue }

      // A larger group is only listed before it grows by a third or more.
      for part in [one, other] {
        held = merger.rows(part).size
        if 1 < held <= max(small_group, size * 3 / 4) { found.add(merger.rows(part).sorted()) }
      }

      merger.merge(one, other)
    }
  }

  for rows in merger.into_lists() {
    if rows.size > 1 { found.add(rows.sorted()) }
  }
}
