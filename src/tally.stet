// Counts how many of an edge's rows each node has. A scan may reach every node, and each of its
// rows asks about it, so no question here visits all of a wide edge's nodes.
import ./transaction { RowId }
import ./workload { NodeId }

// For an edge of up to this many rows, it's quicker to visit them all than to keep an index.
pub const narrow_edge = 128

pub data Share { node: NodeId, rows: Int }

// The size of the share without a row that lives on `home`.
pub fn Share.others(self, home: NodeId) -> Int {
  if @node == home { @rows - 1 } else { @rows }
}

pub type Tally {
  shares: List<Share> = [],            // None is empty. A wide edge's are in order, largest first.
  positions: Box<Map<NodeId, Size>>?,  // Where each node's share is, if the edge is wide.
}

pub fn Tally.of(rows: [RowId], placement: [NodeId]) -> Tally {
  var tally = Tally {
    positions: if rows.size > narrow_edge { Box.of(Map<NodeId, Size>()) } else { none },
  }

  for row in rows { tally.add(placement[row], 1) }
  tally
}

pub fn Tally.is_wide(self) -> Bool { @positions is not none }

pub fn Tally.move(edit self, from: NodeId, to: NodeId) {
  @add(from, -1)
  @add(to, 1)
}

// The change is 1 or -1.
fn Tally.add(edit self, node: NodeId, change: Int) {
  var at = @position(node) else @shares.size
  if at == @shares.size { @shares.push(Share { node, rows: 0 }) }

  if edit @positions is some(positions) {
    // The order is kept if the share that grows is the first of its size, or that shrinks, the
    // last.
    rows = @shares[at].rows
    end = if change > 0 {
      @shares.partition_point(share => share.rows > rows)
    } else {
      @shares.partition_point(share => share.rows >= rows) - 1
    }

    positions.value[@shares[end].node] = at
    positions.value[node] = end
    if rows + change == 0 { _ = positions.value.swap_remove(node) }
    @shares.swap(at, end)
    at = end
  }

  @shares[at].rows += change
  if @shares[at].rows == 0 { _ = @shares.swap_remove(at) }
}

fn Tally.position(self, node: NodeId) -> Int? {
  if @positions is some(positions) { return try positions.value.get(node) }
  @shares.find_where(share => share.node == node)
}

pub fn Tally.share_of(self, node: NodeId) -> Share {
  at = @position(node) else return Share { node, rows: 0 }
  @shares[at]
}

// The `count` largest shares, or all of a narrow edge's.
pub fn Tally.largest(self, count: Size) -> [Share] {
  if @is_wide() { @shares.first_items(count) } else { @shares[..] }
}

// The most rows that any node has, without one that lives on `home`.
pub fn Tally.most_others(self, home: NodeId) -> Int {
  var most = 0
  for share in @largest(2) { most = max(most, share.others(home)) }
  most
}

// The shares that have at least this many rows, or all of a narrow edge's.
pub fn Tally.with_at_least(self, rows: Int) -> [Share] {
  if @is_wide() {
    @shares[..@shares.partition_point(share => share.rows >= rows)]
  } else {
    @shares[..]
  }
}
