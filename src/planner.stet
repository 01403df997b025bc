// Searches for a placement with fewer crossings. It only proposes, and plan.accept decides.
import parallel
import ./budget
import ./bundles
import ./communities
import ./crossings { exact_crossings }
import ./groups
import ./jams
import ./layout { Layout }
import ./lineup
import ./plan { MaxMoves, Plan }
import ./room { ExtraRoom }
import ./tidy
import ./transaction { RowId }
import ./unjam
import ./usage { UsageGraph }
import ./waste
import ./workload { NodeId, Placement, Workload }

// Moving a row or working out its savings visits all its edges, and a popular row has an edge for
// much of the workload. These limit how often that's done for any one row, so that the search's
// time grows with the workload and not with its square.
const max_passes = 30
const trades_to_try = 16  // In a pass, a row asks to trade only on this many of its best nodes.
const max_refusals = 16   // A row that has refused this many trades in a pass is asked no more.

// How many rows of a full node are asked to make room for one that wants to come in.
const partners_to_try = 16

// A lineup moves most rows, and refining it takes time. So it's only tried if it starts with less
// than this share of the crossings of each other start.
const clear_lead = 0.9

// A row that may be asked to leave its node. `loss` is the fewest crossings that leaving would have
// added when the pass began.
type Partner { loss: Int, row: RowId, refusals: Int = 0 }

pub data Choice {
  accepted: Plan?,  // It's none if nothing better than the workload's own placement was found.
  crossings_with_room: Int? = none,  // What a row of extra room would leave, if that's fewer.
  crossings_unlimited: Int? = none,  // What no limit on moves would leave, if that's fewer.
}

fn Choice.of(accepted: Plan?, with_room: Plan?, whole: Plan?) -> Choice {
  Choice {
    accepted,
    crossings_with_room: crossings_if_fewer(with_room, than: accepted),
    crossings_unlimited: crossings_if_fewer(whole, than: accepted),
  }
}

fn crossings_if_fewer(other: Plan?, than: Plan?) -> Int? {
  rival = try other
  left = than?.crossings_after else rival.crossings_before
  if rival.crossings_after < left { rival.crossings_after } else { none }
}

pub fn make_plan(
  workload: Workload,
  extra_room: ExtraRoom? = none,
  max_moves: MaxMoves? = none,
) -> Choice {
  claim if result.accepted is some(chosen) {
    exact_crossings(workload.transactions, chosen.placement)
        < exact_crossings(workload.transactions, workload.placement)
      and plan.is_within_capacity(chosen.placement, workload.capacities)
      and plan.are_moves_between(chosen.moves, workload.placement, chosen.placement)
  }

  claim if result.accepted is some(chosen) {
    waste.has_no_needless_move(workload, chosen.placement)
  }

  claim if result.accepted is some(chosen) { waste.relays_no_lone_row(workload, chosen.placement) }
  claim if extra_room == 0 and result.accepted is some(chosen) {
    jams.has_no_jam(workload, chosen.placement)
  }

  claim if result.accepted is some(chosen) {
    plan.is_within_moves(workload.placement, chosen.placement, max_moves)
  }

  graph = UsageGraph.of(workload)
  proposals = parallel.map(starts(workload, graph), start => refined(workload, graph, start))
  usual = best_plan(workload, proposals, none) else return Choice { accepted: none }
  var with_room: Plan? = usual
  if max_moves is some(most) and usual.moves.size > most {
    with_room =
      best_plan(workload, [budget.propose(workload, graph, proposals, none, most)], none, most)
  }

  if extra_room != 0 { return Choice.of(with_room, with_room, whole: usual) }

  var whole: Plan? = usual
  if has_jam(workload, usual) {
    unjammed = parallel.map(proposals, proposed => unjammed_versions(workload, graph, proposed))
    whole =
      best_plan(workload, unjammed.join([]) + detoured(workload, graph, proposals), extra_room)
  }

  if max_moves is some(most) and whole is some(too_long) and too_long.moves.size > most {
    var accepted = with_room
    if with_room is some(limited) and has_jam(workload, limited) {
      tight =
        budget.propose(workload, graph, [limited.placement, too_long.placement], extra_room, most)
      accepted = best_plan(workload, [tight], extra_room, most)
    }

    return Choice.of(accepted, with_room, whole)
  }

  Choice.of(whole, with_room, whole)
}

// The placements that the search sets out from.
fn starts(workload: Workload, graph: UsageGraph) -> List<Placement> {
  largest_node = workload.capacities.max() else return []

  // The heaviest edges' bundles fill a node, which suits tenants that should share one. Communities
  // stop at a tenant's boundary, so many of them can be packed without splitting any.
  innermost = communities.find(graph, largest_node)
  var found: List<Placement> = [
    workload.placement,
    bundles.packed(workload, bundles.by_heaviest_edges(graph, largest_node)),
    bundles.packed(workload, innermost),
  ]

  lined_up = bundles.packed(workload, lineup.pieces(graph, innermost, workload.capacities))
  left = F64(crossings.total(workload.transactions, lined_up))
  rivals = parallel.map(found, start => F64(crossings.total(workload.transactions, start)))
  if rivals.all(rival => left < clear_lead * rival) { found.push(lined_up) }
  found
}

fn has_jam(workload: Workload, chosen: Plan) -> Bool {
  not jams.jammed_rows(workload, chosen.placement).is_empty()
}

fn best_plan(
  workload: Workload,
  proposals: [Placement],
  extra_room: ExtraRoom?,
  max_moves: MaxMoves? = none,
) -> Plan? {
  plans = proposals.filter_map(proposed => plan.accept(workload, proposed, extra_room, max_moves))
  plans.min_by(each => (each.crossings_after, each.moves.size))
}

// A row whose trade is jammed may still gain on a node that has room. So the search goes on from
// what's left of the proposal, but without trades, which would jam it again.
fn unjammed_versions(
  workload: Workload,
  graph: UsageGraph,
  proposed: Placement,
) -> List<Placement> {
  kept = tidy.without_jams(workload, graph, proposed)
  [kept, tidy.without_jams(workload, graph, refined(workload, graph, kept, trades: 0))]
}

// The proposals with their jammed groups joined to a node that has room, where that pays.
fn detoured(workload: Workload, graph: UsageGraph, proposals: [Placement]) -> List<Placement> {
  parallel.map(proposals, proposed => {
    layout = Layout(graph, proposed, workload.capacities)
    most_room = layout.room.max() else panic("a jam has nodes")
    if most_room == 0 { return workload.placement }

    found = groups.find(graph, workload.placement, [proposed], limit: most_room)
    unjam.by_detours(workload, graph, found, layout)
  })
}

// Improves a placement that fits, until a pass over the rows gains nothing or the passes run out.
fn refined(
  workload: Workload,
  graph: UsageGraph,
  start: Placement,
  trades: Int = trades_to_try,
) -> Placement {
  var layout = Layout(graph, start, workload.capacities)
  for _ in 0..max_passes {
    if not improve(edit layout, graph, trades) { break }
  }

  tidy.remove_waste(edit layout, graph, workload.placement)
  layout.placement
}

// Offers each row the nodes where it would gain, best first, and a trade on the best `trades` of
// them. Returns whether any row moved.
fn improve(edit layout: Layout, graph: UsageGraph, trades: Int) -> Bool {
  var partners = partners_by_node(layout, graph), has_moved = false
  for row in 0..layout.placement.size {
    savings = layout.savings(graph, row)
    targets = savings.by_node.keys().filter(node => savings.gain(node) > 0)
    for rank, to in targets.sorted_by(node => -savings.gain(node)) {
      if layout.room[to] == 0 and (rank >= trades or partners[to].is_empty()) { continue }

      layout.move(graph, row, to)
      if layout.room[to] >= 0
          or make_room(edit layout, graph, edit partners[to], to, savings.home, savings.gain(to)) {
        has_moved = true
        break
      }

      layout.move(graph, row, savings.home)
    }
  }

  has_moved
}

// Lists each node's rows, starting with those that have the most to gain by leaving.
fn partners_by_node(layout: Layout, graph: UsageGraph) -> List<Deque<Partner>> {
  var ranked = List.filled(layout.room.size, List<Partner>())
  for row, home in layout.placement {
    savings = layout.savings(graph, row)
    elsewhere = savings.by_node.filter_map((node, saved) => if node == home { none } else { saved })
    loss = savings.by_node[home] - (elsewhere.max() else 0)
    ranked[home].push(Partner { loss, row })
  }

  ranked.map(partners => Deque.of(partners.sorted_by(partner => partner.loss)))
}

// Completes a trade. A row has just moved from `vacated` to `full`, which gained `budget` crossings
// but overfilled it. This moves another row out, if that loses fewer. Partners that were asked go
// to the back, so that the next trade asks others.
fn make_room(
  edit layout: Layout,
  graph: UsageGraph,
  edit partners: Deque<Partner>,
  full: NodeId,
  vacated: NodeId,
  budget: Int,
) -> Bool {
  for _ in 0..min(partners.size, partners_to_try) {
    partner = partners.pop_front() else panic("the loop is no longer than the queue")
    if layout.placement[partner.row] != full or partner.refusals == max_refusals { continue }
    if partner.loss >= budget {
      partners.push_back(partner)
      continue
    }

    savings = layout.savings_with_room(graph, partner.row, also: [vacated])
    var to = vacated
    for node, _ in savings.by_node {
      if layout.room[node] > 0 and savings.gain(node) > savings.gain(to) { to = node }
    }

    if budget + savings.gain(to) > 0 {
      layout.move(graph, partner.row, to)
      return true
    }

    partners.push_back(Partner { ..partner, refusals: partner.refusals + 1 })
  }

  false
}
