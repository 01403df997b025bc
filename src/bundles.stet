// Proposes a placement from scratch, by splitting the rows into bundles and packing those onto the
// nodes. This finds gains that need many rows to move at once.
//
// A *bundle* is rows that are meant to share a node. Each row is in exactly one, unlike the groups
// of groups.stet, which overlap. There are three ways to draw them:
// - `by_heaviest_edges` grows a bundle until it fills a node.
// - communities.stet stops where the rows stop being used mostly with each other.
// - lineup.stet joins up those communities, and cuts them into one bundle for each node.
import graph { UnionFind }
import ./transaction { RowId }
import ./usage { UsageGraph }
import ./workload { NodeId, Placement, Workload }

// Returns a placement that fits every node, given that the workload's own does. Each row has to be
// in one bundle.
pub fn packed(workload: Workload, bundles: [List<RowId>]) -> Placement {
  var placement = workload.placement, room = copy workload.capacities
  for bundle in bundles.sorted_by(rows => -rows.size) {
    // A bundle that fits nowhere spills over to other nodes.
    var left = bundle[..]
    while not left.is_empty() {
      node = node_for(left, workload.placement, room)
      count = min(left.size, room[node])
      if count == 0 { panic("the nodes had room for all the rows at the start") }

      for row in left[..count] { placement[row] = node }
      room[node] -= count
      left = left[count..]
    }
  }

  placement
}

// Joins the rows of each edge, heaviest edge first, unless the bundle would exceed `limit`.
pub fn by_heaviest_edges(usage_graph: UsageGraph, limit: Size) -> List<List<RowId>> {
  row_count = usage_graph.edges_of_row.size
  var sets = UnionFind(), sizes = List.filled(row_count, 1)
  for edge in usage_graph.edges.sorted_by(edge => -edge.weight) {
    roots = Set.of(edge.rows.map(row => sets.find(row))).keys()
    size = roots.sum(root => sizes[root])
    if size > limit { continue }

    for root in roots { _ = sets.union(roots[0], root) }
    sizes[sets.find(roots[0])] = size
  }

  var members = Map<RowId, List<RowId>>()
  for row in 0..row_count { members.get_or_insert(sets.find(row), []).push(row) }
  members.values()
}

// Of the nodes with room for all these rows, returns the one that already has the most of them. If
// none has any, it's the node with the most room.
fn node_for(rows: [RowId], current: Placement, room: [Size]) -> NodeId {
  var held = Map<NodeId, Int>()
  for row in rows {
    if room[current[row]] >= rows.size { held.increment(current[row]) }
  }

  if held.entry_list().max_by(entry => entry.value) is some(fullest) { return fullest.key }
  room.find_max_by(free => free) else panic("a row starts on a node, so there is one")
}
