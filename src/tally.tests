import random
import ./crossings

test "a tally matches a recount after every move, and a wide one stays in order" (seed: u32) {
  var rng = random.new(seed)
  (width, nodes) = (narrow_edge + rng.below(2), rng.between(1, 99))
  rows = List.filled_by(width, row => RowId(row))
  var placement = List.filled_by(width, _ => NodeId(rng.below(nodes)))
  var tally = Tally.of(rows, placement)
  for _ in 0..10 {
    (row, to) = (rng.below(width), rng.below(nodes))
    tally.move(placement[row], to)
    placement[row] = to

    counts = crossings.rows_by_node(rows, placement)
    expect tally.shares.size == counts.size
    for node in 0..nodes {
      expect tally.share_of(node) == Share { node, rows: counts.get(node) else 0 }
    }

    expect not tally.is_scan() or tally.shares.map(share => -share.rows).is_sorted()

    least = rng.below(6)
    enough = counts.keys().filter(node => counts[node] >= least)
    listed = tally.contenders(least, moving: 2)
    expect (listed is none) == (tally.is_scan() and enough.size > 2 * few_nodes)
    if listed is some(shares) { expect enough.all(node => shares.has(tally.share_of(node))) }
  }
}
