// Improves a placement one row at a time. A row goes where it gains, and if that node is full, one
// of its rows is asked to leave.
import ./layout { Layout }
import ./tidy
import ./transaction { RowId }
import ./usage { UsageGraph }
import ./workload { NodeId, Placement, Workload }

// Moving a row or working out its savings visits all its edges, and a popular row has an edge for
// much of the workload. These limit how often that's done for any one row, so that the search's
// time grows with the workload and not with its square.
const max_passes = 30
const trades_to_try = 16  // In a pass, a row asks to trade only on this many of its best nodes.
const max_refusals = 16   // A row that has refused this many trades in a pass is asked no more.

// How many rows of a full node are asked to make room for one that wants to come in.
const partners_to_try = 16

// A row that may be asked to leave its node. `loss` is the fewest crossings that leaving would have
// added when the pass began.
type Partner { loss: Int, row: RowId, refusals: Int = 0 }

// Improves a placement that fits, until a pass over the rows gains nothing or the passes run out.
pub fn refined(
  workload: Workload,
  graph: UsageGraph,
  start: Placement,
  trades: Int = trades_to_try,
) -> Placement {
  var layout = Layout(graph, start, workload.capacities)
  for _ in 0..max_passes {
    if not improve(edit layout, graph, trades) { break }
  }

  tidy.remove_waste(edit layout, graph, workload.placement)
  layout.placement
}

// Offers each row the nodes where it would gain, best first, and a trade on the best `trades` of
// them. Returns whether any row moved.
fn improve(edit layout: Layout, graph: UsageGraph, trades: Int) -> Bool {
  var partners = partners_by_node(layout, graph), has_moved = false
  for row in 0..layout.placement.size {
    savings = layout.savings(graph, row)
    targets = savings.by_node.keys().filter(node => savings.gain(node) > 0)
    for rank, to in targets.sorted_by(node => -savings.gain(node)) {
      if layout.room[to] == 0 and (rank >= trades or partners[to].is_empty()) { continue }

      layout.move(graph, row, to)
      if layout.room[to] >= 0
          or make_room(edit layout, graph, edit partners[to], to, savings.home, savings.gain(to)) {
        has_moved = true
        break
      }

      layout.move(graph, row, savings.home)
    }
  }

  has_moved
}

// Lists each node's rows, starting with those that have the most to gain by leaving.
fn partners_by_node(layout: Layout, graph: UsageGraph) -> List<Deque<Partner>> {
  var ranked = List.filled(layout.room.size, List<Partner>())
  for row, home in layout.placement {
    savings = layout.savings(graph, row)
    elsewhere = savings.by_node.filter_map((node, saved) => if node == home { none } else { saved })
    loss = savings.by_node[home] - (elsewhere.max() else 0)
    ranked[home].push(Partner { loss, row })
  }

  ranked.map(partners => Deque.of(partners.sorted_by(partner => partner.loss)))
}

// Completes a trade. A row has just moved from `vacated` to `full`, which saved `gained` crossings
// but overfilled it. This moves another row out, if that loses fewer. Partners that were asked go
// to the back, so that the next trade asks others.
fn make_room(
  edit layout: Layout,
  graph: UsageGraph,
  edit partners: Deque<Partner>,
  full: NodeId,
  vacated: NodeId,
  gained: Int,
) -> Bool {
  for _ in 0..min(partners.size, partners_to_try) {
    partner = partners.pop_front() else panic("the loop is no longer than the queue")
    if layout.placement[partner.row] != full or partner.refusals == max_refusals { continue }
    if partner.loss >= gained {
      partners.push_back(partner)
      continue
    }

    savings = layout.savings_with_room(graph, partner.row, also: [vacated])
    var to = vacated
    for node, _ in savings.by_node {
      if layout.room[node] > 0 and savings.gain(node) > savings.gain(to) { to = node }
    }

    if gained + savings.gain(to) > 0 {
      layout.move(graph, partner.row, to)
      return true
    }

    partners.push_back(Partner { ..partner, refusals: partner.refusals + 1 })
  }

  false
}
