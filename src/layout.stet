// A placement that the planner is trying out. It keeps a tally for each edge of the graph, so that
// the effect of a move is found from the edges of that one row.
import ./plan
import ./transaction { RowId }
import ./usage { UsageGraph }
import ./workload { NodeId, Placement }

// How many of an edge's rows a node has.
data Share { node: NodeId, rows: Int }

pub type Layout {
  pub readonly placement: Placement,
  pub readonly room: List<Int>,  // For each node. It's negative in the middle of a trade.
  shares: List<List<Share>>,     // For each edge.
}

pub fn Layout.new(graph: UsageGraph, placement: Placement, capacities: [Size]) -> Layout {
  loads = plan.rows_per_node(placement, capacities.size)
  var shares = List.filled(graph.edges.size, List<Share>())
  for at, edge in graph.edges {
    for row in edge.rows { add_to_share(edit shares[at], placement[row], 1) }
  }

  Layout {
    placement,
    room: List.filled_by(loads.size, node => capacities[node] - loads[node]),
    shares,
  }
}

pub fn Layout.move(edit self, graph: UsageGraph, row: RowId, to: NodeId) {
  from = @placement[row]
  for edge in graph.edges_of_row[row] {
    add_to_share(edit @shares[edge], from, -1)
    add_to_share(edit @shares[edge], to, 1)
  }

  @room[from] += 1
  @room[to] -= 1
  @placement[row] = to
}

fn add_to_share(edit shares: List<Share>, node: NodeId, change: Int) {
  at = shares.find_where(share => share.node == node)
    else return shares.push(Share { node, rows: change })
  shares[at].rows += change
  if shares[at].rows == 0 { _ = shares.swap_remove(at) }
}

// The crossings that a row would save on each node, compared with a node that has none of its
// neighbors. A node that isn't listed saves none.
pub type Savings { pub readonly by_node: Map<NodeId, Int>, pub readonly home: NodeId }

// By how many the crossings fall if the row moves to this node. It's negative if they rise.
pub fn Savings.gain(self, node: NodeId) -> Int {
  (@by_node.get(node) else 0) - (@by_node.get(@home) else 0)
}

// A row saves an edge one crossing on any node that has the most of the edge's other rows.
pub fn Layout.savings(self, graph: UsageGraph, row: RowId) -> Savings {
  home = @placement[row]
  var by_node = Map<NodeId, Int>()
  for edge in graph.edges_of_row[row] {
    var most = 0
    for share in @shares[edge] { most = max(most, share.others(home)) }
    for share in @shares[edge] {
      if share.others(home) == most {
        by_node.get_or_insert(share.node, 0) += graph.edges[edge].weight
      }
    }
  }

  Savings { by_node, home }
}

// The size of the share without a row that lives on `home`.
fn Share.others(self, home: NodeId) -> Int {
  if @node == home { @rows - 1 } else { @rows }
}

// By how many the crossings fall if all these rows go to one node. It lists `also`, and every node
// where they'd gain more than on an empty one.
pub fn Layout.joint_gains(
  self,
  graph: UsageGraph,
  rows: [RowId],
  also: NodeId,
) -> Map<NodeId, Int> {
  var uses = List<(Size, NodeId)>()
  for row in rows {
    for edge in graph.edges_of_row[row] { uses.push((edge, @placement[row])) }
  }

  uses.sort_by_int(use => use.0)
  var gains = Map.of_pairs([(also, 0)]), anywhere = 0
  for moving in uses.chunks_by(use => use.0) {
    edge = moving[0].0
    weight = graph.edges[edge].weight
    var most_before = 0, most_after = Int(moving.size)
    for share in @shares[edge] {
      most_before = max(most_before, share.rows)
      most_after = max(most_after, share.without(moving))
    }

    anywhere += weight * (most_after - most_before)
    for share in @shares[edge] {
      joined = share.without(moving) + moving.size
      if joined >= most_after {
        gains.get_or_insert(share.node, 0) += weight * (joined - most_after)
      }
    }
  }

  for _, edit gain in gains { gain += anywhere }
  gains
}

fn Share.without(self, moving: [(Size, NodeId)]) -> Int {
  @rows - moving.count(use => use.1 == @node)
}
