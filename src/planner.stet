// Searches for a placement with fewer crossings. It only proposes, and plan.accept decides.
import ./clusters
import ./crossings { exact_crossings }
import ./layout { Layout }
import ./plan { Plan }
import ./transaction { RowId }
import ./usage { UsageGraph }
import ./workload { NodeId, Placement, Workload }

// How many rows of a full node are asked to make room for one that wants to come in.
const partners_to_try = 16

// Returns none if the search found nothing better than the workload's own placement.
pub fn make_plan(workload: Workload) -> Plan? {
  claim if result is some(chosen) {
    exact_crossings(workload.transactions, chosen.placement)
        < exact_crossings(workload.transactions, workload.placement)
      and plan.is_within_capacity(chosen.placement, workload.capacities)
      and plan.are_moves_between(chosen.moves, workload.placement, chosen.placement)
  }

  graph = UsageGraph.of(workload)
  starts = [workload.placement, clusters.packed(workload, graph)]
  plans = starts.filter_map(start => plan.accept(workload, refined(workload, graph, start)))
  plans.min_by(each => (each.crossings_after, each.moves.size))
}

// Improves a placement that fits, until a pass over the rows gains nothing.
fn refined(workload: Workload, graph: UsageGraph, start: Placement) -> Placement {
  var layout = Layout(graph, start, workload.capacities)
  while improve(edit layout, graph) {}
  undo_needless_moves(edit layout, graph, workload.placement)
  layout.placement
}

// Offers each row the nodes where it would gain, best first. Returns whether any row moved.
fn improve(edit layout: Layout, graph: UsageGraph) -> Bool {
  var partners = partners_by_node(layout, graph), has_moved = false
  for row in 0..layout.placement.size {
    savings = layout.savings(graph, row)
    targets = savings.by_node.keys().filter(node => savings.gain(node) > 0)
    for to in targets.sorted_by(node => -savings.gain(node)) {
      layout.move(graph, row, to)
      if layout.room[to] >= 0
          or make_room(edit layout, graph, edit partners[to], to, savings.home, savings.gain(to)) {
        has_moved = true
        break
      }

      layout.move(graph, row, savings.home)
    }
  }

  has_moved
}

// Lists each node's rows, starting with those that have the most to gain by leaving.
fn partners_by_node(layout: Layout, graph: UsageGraph) -> List<Deque<RowId>> {
  var ranked = List.filled(layout.room.size, List<(Int, RowId)>())
  for row, home in layout.placement {
    savings = layout.savings(graph, row)
    elsewhere = savings.by_node.filter_map((node, saved) => if node == home { none } else { saved })
    ranked[home].push(((savings.by_node.get(home) else 0) - (elsewhere.max() else 0), row))
  }

  ranked.map(rows => Deque.of(rows.sorted().map(((_, row)) => row)))
}

// Completes a trade. A row has just moved from `vacated` to `full`, which gained `budget` crossings
// but overfilled it. This moves another row out, if that loses fewer. Partners that were asked go
// to the back, so that the next trade asks others.
fn make_room(
  edit layout: Layout,
  graph: UsageGraph,
  edit partners: Deque<RowId>,
  full: NodeId,
  vacated: NodeId,
  budget: Int,
) -> Bool {
  for _ in 0..min(partners.size, partners_to_try) {
    partner = partners.pop_front() else panic("the loop is no longer than the queue")
    if layout.placement[partner] != full { continue }

    savings = layout.savings(graph, partner)
    var to = vacated
    for node, _ in savings.by_node {
      if layout.room[node] > 0 and savings.gain(node) > savings.gain(to) { to = node }
    }

    if budget + savings.gain(to) > 0 {
      layout.move(graph, partner, to)
      return true
    }

    partners.push_back(partner)
  }

  false
}

// A later move can make an earlier one pointless, and every move delays transactions.
fn undo_needless_moves(edit layout: Layout, graph: UsageGraph, original: Placement) {
  for row, node in original {
    is_free_to_return = layout.placement[row] != node and layout.room[node] > 0
    if is_free_to_return and layout.savings(graph, row).gain(node) >= 0 {
      layout.move(graph, row, node)
    }
  }
}
