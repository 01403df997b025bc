// A placement that the planner is trying out. It keeps a tally for each edge of the graph, so that
// the effect of a move is found from the edges of that one row.
import ./plan
import ./tally { Share, Tally }
import ./transaction { RowId }
import ./usage { UsageGraph }
import ./workload { NodeId, Placement }

// A wide edge is *spread* if more nodes than this contend for its rows, as a scan's may by the
// thousand. Only this many of those are listed for any one row, and other rows are shown others.
const few_nodes = 4

pub type Layout {
  pub readonly placement: Placement,
  pub readonly room: List<Int>,  // For each node. It's negative in the middle of a trade.
  tallies: List<Tally>,          // For each edge.
  pub readonly capacities: List<Size>,
}

pub fn Layout.new(graph: UsageGraph, placement: Placement, capacities: [Size]) -> Layout {
  loads = plan.rows_per_node(placement, capacities.size)
  Layout {
    placement,
    room: List.filled_by(loads.size, node => capacities[node] - loads[node]),
    tallies: graph.edges.map(edge => Tally.of(edge.rows, placement)),
    capacities,
  }
}

pub fn Layout.move(edit self, graph: UsageGraph, row: RowId, to: NodeId) {
  from = @placement[row]
  for edge in graph.edges_of_row[row] { @tallies[edge].move(from, to) }

  @room[from] += 1
  @room[to] -= 1
  @placement[row] = to
}

// By how many the crossings fall if the row moves to this node. It's negative if they rise.
pub fn Layout.gain(self, graph: UsageGraph, row: RowId, to: NodeId) -> Int {
  home = @placement[row]
  graph.edges_of_row[row].sum(edge => {
    tally = @tallies[edge]
    most = tally.most_others(home)
    graph.edges[edge].weight * (
      Int(tally.share_of(to).others(home) == most) - Int(tally.share_of(home).others(home) == most)
    )
  })
}

// The crossings that a row would save on each listed node, compared with a node that has none of
// its neighbors. Its home is always listed.
pub type Savings { pub readonly by_node: Map<NodeId, Int>, pub readonly home: NodeId }

// The gain of a move to one of the listed nodes.
pub fn Savings.gain(self, node: NodeId) -> Int { @by_node[node] - @by_node[@home] }

// Lists each node where the row would save a crossing, but only a few of its spread edges' nodes.
pub fn Layout.savings(self, graph: UsageGraph, row: RowId) -> Savings {
  @savings_where(graph, row, also: [], _ => true)
}

// Of those nodes and the ones in `also`, lists just the ones that have room.
pub fn Layout.savings_with_room(self, graph: UsageGraph, row: RowId, also: [NodeId]) -> Savings {
  @savings_where(graph, row, also, node => @room[node] > 0)
}

// A row saves an edge one crossing on any node that has the most of the edge's other rows.
fn Layout.savings_where(
  self,
  graph: UsageGraph,
  row: RowId,
  also: [NodeId],
  is_wanted: fn(NodeId) -> Bool,
) -> Savings {
  home = @placement[row]
  var by_node = Map<NodeId, Int>(), spread = List<(Size, Int)>()
  for edge in graph.edges_of_row[row] {
    tally = @tallies[edge]
    most = tally.most_others(home)
    contenders = tally.with_at_least(most)
    if tally.is_wide() and contenders.size > few_nodes {
      spread.push((edge, most))
      continue
    }

    for share in contenders {
      if share.others(home) == most and (is_wanted(share.node) or share.node == home) {
        by_node.get_or_insert(share.node, 0) += graph.edges[edge].weight
      }
    }
  }

  for node in @some_leaders(graph, spread.map(each => each.0), row) + also {
    if is_wanted(node) { _ = by_node.get_or_insert(node, 0) }
  }

  _ = by_node.get_or_insert(home, 0)
  for (edge, most) in spread {
    for node, edit saved in by_node {
      if @tallies[edge].share_of(node).others(home) == most { saved += graph.edges[edge].weight }
    }
  }

  Savings { by_node, home }
}

// A few of the nodes that have the most of these spread edges' rows. Between equals, it goes by the
// row's place in the edge, so that each is shown to some row.
fn Layout.some_leaders(self, graph: UsageGraph, spread: [Size], row: RowId) -> List<NodeId> {
  if spread.is_empty() { return [] }

  var found = List<NodeId>()
  for turn in 0..few_nodes {
    edge = spread[turn % spread.size]
    largest = @tallies[edge].largest(few_nodes)
    tied = @tallies[edge].with_at_least(largest[0].rows)
    leaders = if tied.size > few_nodes { tied } else { largest }
    place = graph.edges[edge].rows.partition_point(each => each < row)
    leader = leaders[(place + turn) % leaders.size]

    // A node that's full of the edge's rows could only trade one of them for another.
    if leader.rows < @capacities[leader.node] { found.push(leader.node) }
  }

  found
}

// An edge, and the node that one of its rows is to leave.
type Use = (Size, NodeId)

// By how many the crossings fall if all these rows go to one node. It lists `also`, and every node
// where they'd gain more than on an empty one, but only a few of their spread edges' nodes. A gain
// is exact if the rows fit. Otherwise it leaves out a wide edge's rows that would have to make
// room.
pub fn Layout.joint_gains(
  self,
  graph: UsageGraph,
  rows: [RowId],
  also: NodeId,
) -> Map<NodeId, Int> {
  var uses = List<Use>()
  for row in rows.sorted_by(row => @placement[row]) {
    for edge in graph.edges_of_row[row] { uses.push((edge, @placement[row])) }
  }

  uses.sort_by_int(use => use.0)
  var gains = Map.of_pairs([(also, 0)]), anywhere = 0, spread = List<([Use], Int)>()
  for moving in uses.chunks_by(use => use.0) {
    tally = @tallies[moving[0].0]
    weight = graph.edges[moving[0].0].weight
    var most_before = 0, most_after = Int(moving.size)
    for share in tally.largest(moving.size + 1) {
      most_before = max(most_before, share.rows)
      most_after = max(most_after, staying(share, moving))
    }

    anywhere += weight * (most_after - most_before)
    to_beat = most_after - moving.size
    contenders = tally.with_at_least(to_beat)
    if tally.is_wide() and contenders.size > few_nodes * moving.size {
      spread.push((moving, to_beat))
      continue
    }

    for share in contenders {
      lead = (if tally.is_wide() { @able_to_stay(share, moving) } else { staying(share, moving) })
        - to_beat
      if lead >= 0 { gains.get_or_insert(share.node, 0) += weight * lead }
    }
  }

  for node in @some_leaders(graph, spread.map(each => each.0[0].0), rows[0]) {
    _ = gains.get_or_insert(node, 0)
  }

  for (moving, to_beat) in spread {
    edge = moving[0].0
    for node, edit gain in gains {
      lead = @able_to_stay(@tallies[edge].share_of(node), moving) - to_beat
      gain += graph.edges[edge].weight * max(lead, 0)
    }
  }

  for _, edit gain in gains { gain += anywhere }
  gains
}

// How many of the share's other rows its node could still hold once the moving ones have come.
fn Layout.able_to_stay(self, share: Share, moving: [Use]) -> Int {
  if share.rows == 0 { return 0 }
  min(staying(share, moving), @capacities[share.node] - moving.size)
}

// How many of the share's rows aren't moving. The uses have to be in order of their nodes.
fn staying(share: Share, moving: [Use]) -> Int {
  // This is the usual case, in the search's hottest loop.
  if moving is [only] { return share.others(only.1) }

  first = moving.partition_point(use => use.1 < share.node)
  share.rows - moving[first..].partition_point(use => use.1 == share.node)
}
