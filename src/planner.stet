// Searches for a placement with fewer crossings. It only proposes, and plan.accept decides.
import parallel
import ./budget
import ./bundles
import ./communities
import ./crossings { exact_crossings }
import ./jams
import ./lineup
import ./plan { MaxMoves, Plan }
import ./refine
import ./room { ExtraRoom }
import ./unjam
import ./usage { UsageGraph }
import ./waste
import ./workload { Placement, Workload }

// A lineup moves most rows, and refining it takes time. So it's only tried if it starts with less
// than this share of the crossings of each other start.
const clear_lead = 0.9

pub data Choice {
  accepted: Plan?,  // It's none if nothing better than the workload's own placement was found.
  crossings_with_room: Int? = none,  // What a row of extra room would leave, if that's fewer.
  crossings_unlimited: Int? = none,  // What no limit on moves would leave, if that's fewer.
}

fn Choice.of(accepted: Plan?, with_room: Plan?, whole: Plan?) -> Choice {
  Choice {
    accepted,
    crossings_with_room: crossings_if_fewer(with_room, than: accepted),
    crossings_unlimited: crossings_if_fewer(whole, than: accepted),
  }
}

fn crossings_if_fewer(other: Plan?, than: Plan?) -> Int? {
  rival = try other
  left = than?.crossings_after else rival.crossings_before
  if rival.crossings_after < left { rival.crossings_after } else { none }
}

pub fn make_plan(
  workload: Workload,
  extra_room: ExtraRoom? = none,
  max_moves: MaxMoves? = none,
) -> Choice {
  claim if result.accepted is some(chosen) {
    exact_crossings(workload.transactions, chosen.placement)
        < exact_crossings(workload.transactions, workload.placement)
      and plan.is_within_capacity(chosen.placement, workload.capacities)
      and plan.are_moves_between(chosen.moves, workload.placement, chosen.placement)
  }

  claim if result.accepted is some(chosen) {
    waste.has_no_needless_move(workload, chosen.placement)
  }

  claim if result.accepted is some(chosen) { waste.relays_no_lone_row(workload, chosen.placement) }
  claim if extra_room == 0 and result.accepted is some(chosen) {
    jams.has_no_jam(workload, chosen.placement)
  }

  claim if result.accepted is some(chosen) {
    plan.is_within_moves(workload.placement, chosen.placement, max_moves)
  }

  graph = UsageGraph.of(workload)
  proposals = parallel.map(starts(workload, graph), start => refine.refined(workload, graph, start))
  usual = best_plan(workload, proposals, none) else return Choice { accepted: none }
  var with_room: Plan? = usual
  if max_moves is some(most) and usual.moves.size > most {
    with_room =
      best_plan(workload, [budget.propose(workload, graph, proposals, none, most)], none, most)
  }

  if not jams.can_jam(extra_room) { return Choice.of(with_room, with_room, whole: usual) }

  var whole: Plan? = usual
  if has_jam(workload, usual) {
    whole = best_plan(workload, unjam.alternatives(workload, graph, proposals), extra_room)
  }

  if max_moves is some(most) and whole is some(too_long) and too_long.moves.size > most {
    var accepted = with_room
    if with_room is some(limited) and has_jam(workload, limited) {
      tight =
        budget.propose(workload, graph, [limited.placement, too_long.placement], extra_room, most)
      accepted = best_plan(workload, [tight], extra_room, most)
    }

    return Choice.of(accepted, with_room, whole)
  }

  Choice.of(whole, with_room, whole)
}

// The placements that the search sets out from.
fn starts(workload: Workload, graph: UsageGraph) -> List<Placement> {
  largest_node = workload.capacities.max() else return []

  // The heaviest edges' bundles fill a node, which suits tenants that should share one. Communities
  // stop at a tenant's boundary, so many of them can be packed without splitting any.
  innermost = communities.find(graph, largest_node)
  var found: List<Placement> = [
    workload.placement,
    bundles.packed(workload, bundles.by_heaviest_edges(graph, largest_node)),
    bundles.packed(workload, innermost),
  ]

  lined_up = bundles.packed(workload, lineup.pieces(graph, innermost, workload.capacities))
  left = F64(crossings.total(workload.transactions, lined_up))
  rivals = parallel.map(found, start => F64(crossings.total(workload.transactions, start)))
  if rivals.all(rival => left < clear_lead * rival) { found.push(lined_up) }
  found
}

fn has_jam(workload: Workload, chosen: Plan) -> Bool {
  not jams.jammed_rows(workload, chosen.placement).is_empty()
}

fn best_plan(
  workload: Workload,
  proposals: [Placement],
  extra_room: ExtraRoom?,
  max_moves: MaxMoves? = none,
) -> Plan? {
  plans = proposals.filter_map(proposed => plan.accept(workload, proposed, extra_room, max_moves))
  plans.min_by(each => (each.crossings_after, each.moves.size))
}
