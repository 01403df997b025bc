// A placement that the planner is trying out. It keeps a tally for each edge of the graph, so that
// the effect of a move is found from the edges of that one row.
//
// A list of nodes to move to is made in two passes. The first visits each edge's contending nodes,
// but puts aside the spread scans, which have too many (see tally.stet). The second adds a few of
// their leading nodes to the list, and asks them about just the nodes that are on it.
import ./plan
import ./tally { Departure, JointMove, Tally, few_nodes }
import ./transaction { RowId }
import ./usage { UsageGraph }
import ./workload { NodeId, Placement }

pub type Layout {
  pub readonly placement: Placement,
  pub readonly room: List<Int>,  // For each node. It's negative in the middle of a trade.
  tallies: List<Tally>,          // For each edge.
  pub readonly capacities: List<Size>,
}

pub fn Layout.new(graph: UsageGraph, placement: Placement, capacities: [Size]) -> Layout {
  loads = plan.rows_per_node(placement, capacities.size)
  Layout {
    placement,
    room: List.filled_by(loads.size, node => capacities[node] - loads[node]),
    tallies: graph.edges.map(edge => Tally.of(edge.rows, placement)),
    capacities,
  }
}

pub fn Layout.move(edit self, graph: UsageGraph, row: RowId, to: NodeId) {
  from = @placement[row]
  for edge in graph.edges_of_row[row] { @tallies[edge].move(from, to) }

  @room[from] += 1
  @room[to] -= 1
  @placement[row] = to
}

pub fn Layout.is_scanned(self, graph: UsageGraph, row: RowId) -> Bool {
  graph.edges_of_row[row].any(edge => @tallies[edge].is_scan())
}

// By how many the crossings fall if the row moves to this node. It's negative if they rise.
pub fn Layout.gain(self, graph: UsageGraph, row: RowId, to: NodeId) -> Int {
  home = @placement[row]
  graph.edges_of_row[row].sum(edge => {
    tally = @tallies[edge]
    most = tally.most_others(home)
    graph.edges[edge].weight * (
      Int(tally.share_of(to).others(home) == most) - Int(tally.share_of(home).others(home) == most)
    )
  })
}

// The crossings that a row would save on each listed node, compared with a node that has none of
// its neighbors. Its home is always listed.
pub type Savings { pub readonly by_node: Map<NodeId, Int>, pub readonly home: NodeId }

// The gain of a move to one of the listed nodes.
pub fn Savings.gain(self, node: NodeId) -> Int { @by_node[node] - @by_node[@home] }

// Lists each node where the row would save a crossing, but only a few of its spread scans' nodes.
pub fn Layout.savings(self, graph: UsageGraph, row: RowId) -> Savings {
  @savings_where(graph, row, also: [], _ => true)
}

// Of those nodes and the ones in `also`, lists just the ones that have room.
pub fn Layout.savings_with_room(self, graph: UsageGraph, row: RowId, also: [NodeId]) -> Savings {
  @savings_where(graph, row, also, node => @room[node] > 0)
}

// A row saves an edge one crossing on any node that has the most of the edge's other rows.
fn Layout.savings_where(
  self,
  graph: UsageGraph,
  row: RowId,
  also: [NodeId],
  is_wanted: fn(NodeId) -> Bool,
) -> Savings {
  home = @placement[row]
  var by_node = Map<NodeId, Int>(), spread = List<Size>()
  for edge in graph.edges_of_row[row] {
    tally = @tallies[edge]
    most = tally.most_others(home)
    contenders = tally.contenders(most, moving: 1) else {
      spread.push(edge)
      continue
    }

    for share in contenders {
      if share.others(home) == most and (is_wanted(share.node) or share.node == home) {
        by_node.get_or_insert(share.node, 0) += graph.edges[edge].weight
      }
    }
  }

  for node in @some_leaders(graph, spread, row) + also {
    if is_wanted(node) { _ = by_node.get_or_insert(node, 0) }
  }

  _ = by_node.get_or_insert(home, 0)
  for edge in spread {
    tally = @tallies[edge]
    most = tally.most_others(home)
    for node, edit saved in by_node {
      if tally.share_of(node).others(home) == most { saved += graph.edges[edge].weight }
    }
  }

  Savings { by_node, home }
}

// A few of the nodes that have the most of these spread scans' rows. Between equals, it goes by the
// row's place in the edge, so that each is shown to some row.
fn Layout.some_leaders(self, graph: UsageGraph, spread: [Size], row: RowId) -> List<NodeId> {
  if spread.is_empty() { return [] }

  var found = List<NodeId>()
  for turn in 0..few_nodes {
    edge = spread[turn % spread.size]
    leaders = @tallies[edge].leaders()
    place = graph.edges[edge].rows.partition_point(each => each < row)
    leader = leaders[(place + turn) % leaders.size]

    // A node that's full of the edge's rows could only trade one of them for another.
    if leader.rows < @capacities[leader.node] { found.push(leader.node) }
  }

  found
}

// By how many the crossings fall if some rows all go to one node. A gain is exact if the rows fit.
// Otherwise it leaves out a scan's rows that would have to make room.
pub type JointGains {
  pub readonly by_node: Map<NodeId, Int>,
  pub readonly anywhere: Int,  // The gain on a node that has none of the rows' neighbors.
}

// Lists `also`, and every node where the rows would gain more than they would anywhere, but only a
// few of their spread scans' nodes.
pub fn Layout.joint_gains(
  self,
  graph: UsageGraph,
  rows: [RowId],
  also: NodeId? = none,
) -> JointGains {
  var by_node = Map<NodeId, Int>(), anywhere = 0, spread = List<JointMove>()
  if also is some(node) { by_node[node] = 0 }

  departures = @departures(graph, rows)
  for leaving in departures.chunks_by(each => each.edge) {
    edge = leaving[0].edge
    tally = @tallies[edge]
    weight = graph.edges[edge].weight
    move = tally.joint_move(leaving)
    anywhere += weight * move.gain

    // A node that only matches `to_beat` is listed too. So even for one row, a scan can be spread
    // here when it isn't for that row's savings.
    contenders = tally.contenders(move.to_beat, moving: leaving.size) else {
      spread.push(move)
      continue
    }

    for share in contenders {
      lead = tally.lead(share, move, @capacities)
      if lead >= 0 { by_node.get_or_insert(share.node, 0) += weight * lead }
    }
  }

  for node in @some_leaders(graph, spread.map(move => move.edge()), rows[0]) {
    _ = by_node.get_or_insert(node, 0)
  }

  for move in spread {
    tally = @tallies[move.edge()]
    weight = graph.edges[move.edge()].weight
    for node, edit gain in by_node {
      gain += weight * max(tally.lead(tally.share_of(node), move, @capacities), 0)
    }
  }

  for _, edit gain in by_node { gain += anywhere }
  JointGains { by_node, anywhere }
}

// The rows' joint gain on this node or, if it's none, the gain that they'd have anywhere.
pub fn Layout.joint_gain(self, graph: UsageGraph, rows: [RowId], to: NodeId?) -> Int {
  gains = @joint_gains(graph, rows, also: to)
  if to is some(node) { gains.by_node[node] } else { gains.anywhere }
}

// One for each edge of each row, in order of their edges and then of their nodes.
fn Layout.departures(self, graph: UsageGraph, rows: [RowId]) -> List<Departure> {
  var found = List<Departure>()
  for row in rows.sorted_by(row => @placement[row]) {
    for edge in graph.edges_of_row[row] { found.push(Departure { edge, from: @placement[row] }) }
  }

  found.sort_by_int(each => each.edge)
  found
}
