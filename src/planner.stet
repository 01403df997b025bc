// Searches for a placement with fewer crossings. It only proposes, and plan.accept decides.
//
// A few starts are each refined into a proposal, and the best of those is the *whole* plan. If that
// has too many moves, budget.stet cuts it down. Those two are the *usual* plans, which may have
// jams. With no extra room, each one that does is replaced, with the help of unjam.stet.
import parallel
import ./budget
import ./bundles
import ./communities
import ./crossings { exact_crossings }
import ./jams
import ./lineup
import ./plan { MaxMoves, Plan }
import ./refine
import ./room { ExtraRoom }
import ./unjam
import ./usage { UsageGraph }
import ./waste
import ./workload { Placement, Workload }

// A lineup moves most rows, and refining it takes time. So it's only tried if it starts with less
// than this share of the crossings of each other start.
const clear_lead = 0.9

pub data Choice {
  accepted: Plan?,  // It's none if nothing better than the workload's own placement was found.
  crossings_with_room: Int? = none,  // What a row of extra room would leave, if that's fewer.
  crossings_unlimited: Int? = none,  // What no limit on moves would leave, if that's fewer.
}

// The plan with no limit on moves, and the plan within the limit, which may be the same.
type Plans { whole: Plan?, limited: Plan? }

type Planner {
  workload: read Workload,
  graph: UsageGraph,
  proposals: List<Placement>,
  max_moves: MaxMoves?,
}

pub fn make_plan(
  workload: Workload,
  extra_room: ExtraRoom? = none,
  max_moves: MaxMoves? = none,
) -> Choice {
  claim if result.accepted is some(chosen) {
    exact_crossings(workload.transactions, chosen.placement)
        < exact_crossings(workload.transactions, workload.placement)
      and plan.is_within_capacity(chosen.placement, workload.capacities)
      and plan.are_moves_between(chosen.moves, workload.placement, chosen.placement)
  }

  claim if result.accepted is some(chosen) {
    waste.has_no_needless_move(workload, chosen.placement)
  }

  claim if result.accepted is some(chosen) { waste.relays_no_lone_row(workload, chosen.placement) }
  claim if extra_room == 0 and result.accepted is some(chosen) {
    jams.has_no_jam(workload, chosen.placement)
  }

  claim if result.accepted is some(chosen) {
    plan.is_within_moves(workload.placement, chosen.placement, max_moves)
  }

  graph = UsageGraph.of(workload)
  proposals = parallel.map(starts(workload, graph), start => refine.refined(workload, graph, start))
  planner = Planner { workload, graph, proposals, max_moves }
  usual = planner.usual_plans()
  plans = if jams.can_jam(extra_room) { planner.plans_without_jams(usual) } else { usual }
  Choice {
    accepted: plans.limited,
    crossings_with_room: crossings_if_fewer(usual.limited, than: plans.limited),
    crossings_unlimited: crossings_if_fewer(plans.whole, than: plans.limited),
  }
}

fn crossings_if_fewer(other: Plan?, than: Plan?) -> Int? {
  rival = try other
  left = than?.crossings_after else rival.crossings_before
  if rival.crossings_after < left { rival.crossings_after } else { none }
}

// The placements that the search sets out from.
fn starts(workload: Workload, graph: UsageGraph) -> List<Placement> {
  largest_node = workload.capacities.max() else return []

  // The heaviest edges' bundles fill a node, which suits tenants that should share one. Communities
  // stop at a tenant's boundary, so many of them can be packed without splitting any.
  innermost = communities.find(graph, largest_node)
  var found: List<Placement> = [
    workload.placement,
    bundles.packed(workload, bundles.by_heaviest_edges(graph, largest_node)),
    bundles.packed(workload, innermost),
  ]

  lined_up = bundles.packed(workload, lineup.pieces(graph, innermost, workload.capacities))
  left = F64(crossings.total(workload.transactions, lined_up))
  rivals = parallel.map(found, start => F64(crossings.total(workload.transactions, start)))
  if rivals.all(rival => left < clear_lead * rival) { found.push(lined_up) }
  found
}

fn Planner.usual_plans(self) -> Plans {
  whole = @best_plan(@proposals, extra_room: none)
  most = @limit_broken_by(whole) else return Plans { whole, limited: whole }
  Plans { whole, limited: @cut_down(@proposals, extra_room: none, most) }
}

// Each usual plan is kept if it has no jam, but a whole plan that's within the limit comes first.
fn Planner.plans_without_jams(self, usual: Plans) -> Plans {
  whole = if @has_jam(usual.whole) {
    @best_plan(unjam.alternatives(@workload, @graph, @proposals), extra_room: 0)
  } else {
    usual.whole
  }

  most = @limit_broken_by(whole) else return Plans { whole, limited: whole }
  if not @has_jam(usual.limited) { return Plans { whole, limited: usual.limited } }

  // One of these has few enough moves, and the other has no jam.
  near_misses = [usual.limited, whole].filter_map(each => each?.placement)
  Plans { whole, limited: @cut_down(near_misses, extra_room: 0, most) }
}

// The limit on moves, if there's a plan and it's over that.
fn Planner.limit_broken_by(self, found: Plan?) -> MaxMoves? {
  (chosen, most) = (try found, try @max_moves)
  if chosen.moves.size > most { most } else { none }
}

fn Planner.has_jam(self, found: Plan?) -> Bool {
  found is some(chosen) and not jams.jammed_rows(@workload, chosen.placement).is_empty()
}

fn Planner.cut_down(
  self,
  placements: [Placement],
  extra_room: ExtraRoom?,
  most: MaxMoves,
) -> Plan? {
  @best_plan([budget.propose(@workload, @graph, placements, extra_room, most)], extra_room, most)
}

fn Planner.best_plan(
  self,
  placements: [Placement],
  extra_room: ExtraRoom?,
  most: MaxMoves? = none,
) -> Plan? {
  accepted = placements.filter_map(proposed => plan.accept(@workload, proposed, extra_room, most))
  accepted.min_by(each => (each.crossings_after, each.moves.size))
}
