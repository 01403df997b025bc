// Lists sets of rows that may gain by moving together, even if none would alone. No row is in many
// of them, so that trying them all takes time in proportion to the workload.
import graph { UnionFind }
import ./transaction { RowId }
import ./usage { Edge, UsageGraph }
import ./workload { NodeId, Placement }

const edges_per_row = 4  // At most this many of a row's edges are groups.
const small_cluster = 6  // A cluster of this many rows or fewer is listed each time that it grows.

// They're single rows, the rows of heavy edges, and clusters of up to `limit` rows that start on
// one node, or that a proposal sends to one.
pub fn find(
  usage_graph: UsageGraph,
  original: Placement,
  proposals: [Placement],
  limit: Int,
) -> List<List<RowId>> {
  var found = Set<List<RowId>>()
  for row in 0..original.size { found.add([row]) }

  edges = usage_graph.edges.sorted_by(edge => -edge.weight)
  var uses = List.filled(original.size, 0)
  for edge in edges {
    if edge.rows.any(row => uses[row] == edges_per_row) { continue }
    for row in edge.rows { uses[row] += 1 }
    found.add(edge.rows)
  }

  add_clusters(edit found, edges, original.map(node => some(node)), limit)
  for proposed in proposals {
    destinations: List<NodeId?> = List.filled_by(
      original.size,
      row => if proposed[row] == original[row] { none } else { proposed[row] },
    )
    add_clusters(edit found, edges, destinations, limit)
  }

  found.keys()
}

// Takes the edges in order, and joins those of their rows that have the same entry in `nodes`.
fn add_clusters(edit found: Set<List<RowId>>, edges: [Edge], nodes: [NodeId?], limit: Int) {
  var sets = UnionFind(), members: List<List<RowId>> = List.filled_by(nodes.size, row => [row])
  for edge in edges {
    var latest = Map<NodeId, RowId>()
    for row in edge.rows {
      node = nodes[row] else continue
      (one, other) = (sets.find(row), sets.find(latest.get(node) else row))
      latest[node] = row
      size = members[one].size + members[other].size
      if one == other or size > limit { continue }

      // A larger cluster is only listed before it grows by a third or more.
      for part in [one, other] {
        held = members[part].size
        if 1 < held <= max(small_cluster, size * 3 / 4) { found.add(members[part].sorted()) }
      }

      var larger = replace(edit members[one], []), smaller = replace(edit members[other], [])
      if larger.size < smaller.size { swap(edit larger, edit smaller) }
      larger.append(smaller)
      _ = sets.union(one, other)
      members[sets.find(one)] = larger
    }
  }

  for rows in members {
    if rows.size > 1 { found.add(rows.sorted()) }
  }
}
