// Draws bundles for communities that lie inside larger ones, as customers do in a tenant. The rows
// are lined up so that each of those, at every level, is one *stretch* of the line. The line is
// then cut into a piece for each node, where it's weakest, so no level has to be picked.
import parallel
import ./communities { Label }
import ./merger { Merger }
import ./transaction { RowId }
import ./usage { UsageGraph }

// A round visits the whole workload, and usually leaves under half as many stretches.
const max_rounds = 12

// A stretch's closest neighbor. `density` is how often a row of one is used with a row of the
// other, on average.
data Link { stretch: Label, neighbor: Label, density: F64 }

// Each row has to be in one of the `stretches`, and the nodes need room for them all. Each piece
// that's returned fits a different node.
pub fn pieces(
  graph: UsageGraph,
  stretches: [List<RowId>],
  capacities: [Size],
) -> List<List<RowId>> {
  largest_node = capacities.max() else return []
  line = lined_up(graph, stretches, largest_node)
  var positions = List.filled(line.size, 0)
  for at, row in line { positions[row] = at }

  usable = capacities.map(capacity => Int(min(capacity, line.size))).sorted()
  var found = List<List<RowId>>(), start = 0, room_left = usable.sum()
  for capacity in reverse usable {
    if start == line.size { break }

    // A node takes at least its share, so that the rest fit. It also takes at least half of the
    // rows that are looked at, so that the time doesn't grow with the number of nodes.
    offered = line[start..].first_items(capacity)
    fewest = max(((line.size - start) * capacity).ceil_div(room_left), offered.size / 2)
    count = weakest_cut(graph, offered, positions, fewest)
    found.push(offered[..count])
    start += count
    room_left -= capacity
  }

  found
}

// How many of these rows, from the first, have the fewest ties for each row to the rest of the
// line.
fn weakest_cut(graph: UsageGraph, rows: [RowId], positions: [Int], fewest: Int) -> Int {
  start = positions[rows[0]]
  var cut = 0, best = fewest, best_rate = F64.infinity()
  for at, row in rows {
    communities.for_each_tie(graph, row, (other, weight) => {
      if positions[other] > start + at {
        cut += weight
      } else if positions[other] >= start {
        cut -= weight
      }
    })

    rate = F64(cut) / F64(at + 1)
    if at + 1 >= fewest and rate <= best_rate {
      best = at + 1
      best_rate = rate
    }
  }

  best
}

// Joins the stretches end to end, closest first, until they have `limit` rows or no neighbor.
fn lined_up(graph: UsageGraph, take stretches: List<List<RowId>>, limit: Size) -> List<RowId> {
  for _ in 0..max_rounds {
    links = close_links(graph, stretches, limit)
    if links.is_empty() { break }

    var merger = Merger(stretches)
    for link in links.sorted_by(link => -link.density) { merger.merge(link.stretch, link.neighbor) }
    stretches = merger.into_lists()
  }

  stretches.join([])
}

// A stretch waits while its neighbor has a far closer one. Otherwise a tenant that's already whole
// would join a part of another, and could come between that one's parts.
fn close_links(graph: UsageGraph, stretches: [List<RowId>], limit: Size) -> List<Link> {
  var labels = List.filled(graph.edges_of_row.size, Label(0))
  for label, rows in stretches {
    for row in rows { labels[row] = label }
  }

  closest: List<Link?> = parallel.filled_by(stretches.size, stretch => {
    rows = stretches[stretch]
    if rows.size >= limit { return none }

    var ties = Map<Label, Int>()
    for row in rows {
      communities.for_each_tie(graph, row, (other, weight) => {
        if labels[other] != stretch { ties.get_or_insert(labels[other], 0) += weight }
      })
    }

    links = ties.map((neighbor, weight) => Link {
      stretch,
      neighbor,
      density: F64(weight) / F64(rows.size * stretches[neighbor].size),
    })

    links.max_by(link => link.density)
  })

  closest.filter_map(link => link).filter(link => {
    rival = closest[link.neighbor] else return true
    2.0 * link.density >= rival.density
  })
}
