// Counts how many of an edge's rows each node has.
//
// This is the only module that tells a *scan* from other edges. A scan may reach every node, and
// each of its rows asks about it, so no question here visits all of a scan's nodes. If many of them
// contend for its rows, it's *spread*, and a caller should only ask about a few.
import ./transaction { RowId }
import ./workload { NodeId }

// An edge of more rows than this is a scan. Up to here, visiting them all is quicker than an index.
const narrow_edge = 128

// How many nodes may contend for each of a scan's moving rows before it's spread.
pub const few_nodes = 4

// One of an edge's rows is to leave this node.
pub data Departure { edge: Size, from: NodeId }

pub data Share { node: NodeId, rows: Int }

// The size of the share without a row that lives on `home`.
pub fn Share.others(self, home: NodeId) -> Int {
  if @node == home { @rows - 1 } else { @rows }
}

// The size of the share without these rows, which have to be in order of their nodes.
fn Share.staying(self, departures: [Departure]) -> Int {
  // This is the usual case, in the search's hottest loop.
  if departures is [only] { return @others(only.from) }

  first = departures.partition_point(each => each.from < @node)
  @rows - departures[first..].partition_point(each => each.from == @node)
}

// Some of an edge's rows all go to one node, which is yet to be chosen.
pub type JointMove {
  departures: [Departure],
  pub readonly gain: Int,     // The crossings that it saves if that node has none of the others.
  pub readonly to_beat: Int,  // Each of them that the node has beyond this many saves one more.
}

pub fn JointMove.edge(self) -> Size { @departures[0].edge }

pub type Tally {
  shares: List<Share> = [],            // None is empty. A scan's are in order, largest first.
  positions: Box<Map<NodeId, Size>>?,  // Where each node's share is, if the edge is a scan.
}

pub fn Tally.of(rows: [RowId], placement: [NodeId]) -> Tally {
  var tally = Tally {
    positions: if rows.size > narrow_edge { Box.of(Map<NodeId, Size>()) } else { none },
  }

  for row in rows { tally.add(placement[row], 1) }
  tally
}

pub fn Tally.is_scan(self) -> Bool { @positions is not none }

pub fn Tally.move(edit self, from: NodeId, to: NodeId) {
  @add(from, -1)
  @add(to, 1)
}

// The change is 1 or -1.
fn Tally.add(edit self, node: NodeId, change: Int) {
  var at = @position(node) else @shares.size
  if at == @shares.size { @shares.push(Share { node, rows: 0 }) }

  if edit @positions is some(positions) {
    // The order is kept if the share that grows is the first of its size, or that shrinks, the
    // last.
    rows = @shares[at].rows
    end = if change > 0 {
      @shares.partition_point(share => share.rows > rows)
    } else {
      @shares.partition_point(share => share.rows >= rows) - 1
    }

    positions.value[@shares[end].node] = at
    positions.value[node] = end
    if rows + change == 0 { _ = positions.value.swap_remove(node) }
    @shares.swap(at, end)
    at = end
  }

  @shares[at].rows += change
  if @shares[at].rows == 0 { _ = @shares.swap_remove(at) }
}

fn Tally.position(self, node: NodeId) -> Int? {
  if @positions is some(positions) { return try positions.value.get(node) }
  @shares.find_where(share => share.node == node)
}

pub fn Tally.share_of(self, node: NodeId) -> Share {
  at = @position(node) else return Share { node, rows: 0 }
  @shares[at]
}

// The most rows that any node has, without one that lives on `home`.
pub fn Tally.most_others(self, home: NodeId) -> Int {
  var most = 0
  for share in @including_largest(2) { most = max(most, share.others(home)) }
  most
}

// The departures have to be in order of their nodes.
pub fn Tally.joint_move(self, departures: [Departure]) -> JointMove {
  from departures

  var most_before = 0, most_after = Int(departures.size)
  for share in @including_largest(departures.size + 1) {
    most_before = max(most_before, share.rows)
    most_after = max(most_after, share.staying(departures))
  }

  JointMove { departures, gain: most_after - most_before, to_beat: most_after - departures.size }
}

// Some of the shares, among which are the `count` largest.
fn Tally.including_largest(self, count: Size) -> [Share] {
  if @is_scan() { @shares.first_items(count) } else { @shares[..] }
}

// By how many rows a share would beat the move's `to_beat`, if the move went to its node. A scan
// can fill a node, so its rows only count if they'd still fit beside the moving ones.
pub fn Tally.lead(self, share: Share, move: JointMove, capacities: [Size]) -> Int {
  var staying = share.staying(move.departures)
  if @is_scan() and share.rows > 0 {
    staying = min(staying, capacities[share.node] - move.departures.size)
  }

  staying - move.to_beat
}

// The shares that are worth a visit, among which are all that have at least `rows`. It's none for a
// scan that's spread, since it has too many of those for the number that are `moving`.
// It has to be inline, or the search is a little slower on narrow edges.
pub inline fn Tally.contenders(self, rows: Int, moving: Size) -> [Share]? {
  if not @is_scan() { return @shares[..] }
  if @shares.get(few_nodes * moving) is some(share) and share.rows >= rows { return none }
  @shares[..@shares.partition_point(share => share.rows >= rows)]
}

// A scan's few largest shares, or all those that tie for the largest, if that's more.
pub fn Tally.leaders(self) -> [Share] {
  require @is_scan()

  most = @shares[0].rows
  @shares.first_items(max(@shares.partition_point(share => share.rows == most), few_nodes))
}
