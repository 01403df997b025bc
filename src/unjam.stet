// Gets the jams out of the planner's proposals. jams.stet says what a jam is, and plan.accept
// refuses any that's left, so a slip here can only cost crossings.
//
// There are two cures:
// - `by_detours` sends one of a jam's moving rows, or a group of them, to a node with room instead.
//   That takes no more moves, and leaves the free place that the jam's other moves need.
// - `by_leaving_out` drops a jam's moves. That always works, so `by_detours` falls back on it.
//
// If the whole plan has a jam, the planner picks from `alternatives`, which tries both cures. Under
// a limit on moves, budget.stet passes each candidate through `by_detours`, and its Draft steers
// away from changes that would start a jam, since curing those would waste some of the moves.
import graph { UnionFind }
import parallel
import ./groups
import ./jams
import ./layout { Layout }
import ./refine
import ./tidy
import ./transaction { RowId }
import ./usage { UsageGraph }
import ./workload { NodeId, Placement, Workload }

// Tidying up after a detour can leave a jam again. Each round of that visits the whole workload.
const max_rounds = 4

// How many of the detours from each node are tried, to find one that makes no other move needless.
const detours_to_try = 4

// A jam's moving rows by the node that they left, and the groups of them that could make a
// detour, by the node that they were to go to.
type Jam {
  leavers: Map<NodeId, List<RowId>> = Map(),
  arrivals: Map<NodeId, List<List<RowId>>> = Map(),
}

data Detour { rows: List<RowId>, vacated: NodeId, to: NodeId, gain: Int }

// Placements with no jam, of which each keeps what it can of one proposal's gain.
pub fn alternatives(
  workload: Workload,
  usage_graph: UsageGraph,
  proposals: [Placement],
) -> List<Placement> {
  shortened = parallel.map(proposals, each => left_out_and_refined(workload, usage_graph, each))
  shortened.join([]) + parallel.map(proposals, each => detoured(workload, usage_graph, each))
}

// A row whose trade is jammed may still gain on a node that has room. So the search goes on from
// what's left of the proposal, but without trades, which would jam it again.
fn left_out_and_refined(
  workload: Workload,
  usage_graph: UsageGraph,
  proposed: Placement,
) -> List<Placement> {
  kept = by_leaving_out(workload, usage_graph, proposed)
  improved = refine.refined(workload, usage_graph, kept, trades: 0)
  [kept, by_leaving_out(workload, usage_graph, improved)]
}

fn detoured(workload: Workload, usage_graph: UsageGraph, proposed: Placement) -> Placement {
  layout = Layout(usage_graph, proposed, workload.capacities)
  most_room = layout.room.max() else panic("a jam has nodes")
  if most_room == 0 { return workload.placement }

  found = groups.find(usage_graph, workload.placement, [proposed], limit: most_room)
  by_detours(workload, usage_graph, found, layout)
}

// Leaving out a jam's moves can make others needless, and leaving out one of those can cut more
// nodes off from their only room.
fn by_leaving_out(workload: Workload, usage_graph: UsageGraph, proposed: Placement) -> Placement {
  var layout = Layout(usage_graph, proposed, workload.capacities)
  loop {
    jammed = jams.jammed_rows(workload, layout.placement)
    if jammed.is_empty() { return layout.placement }

    for row in jammed { layout.move(usage_graph, row, workload.placement[row]) }
    tidy.remove_waste(edit layout, usage_graph, workload.placement)
  }
}

// The layout has to fit and waste no move. So does the result, which has no jam, since any that
// isn't worth a detour is left out. Each detour is made by one of the `groups`.
pub fn by_detours(
  workload: Workload,
  usage_graph: UsageGraph,
  groups: [List<RowId>],
  take layout: Layout,
) -> Placement {
  for _ in 0..max_rounds {
    jammed = jams.jammed_rows(workload, layout.placement)
    if jammed.is_empty() { return layout.placement }

    nodes = List.filled_by(layout.room.size, node => NodeId(node))
    var spares = Deque.of(nodes.sorted_by(node => -layout.room[node]))
    var homes = copy workload.placement
    for jam in separated(jammed, groups, workload.placement, layout.placement) {
      while spares.first() is some(node) and layout.room[node] == 0 { spares.pop_front() }
      spare = spares.first() else break
      detour = jam.best_detour(edit layout, usage_graph, spare) else continue
      for row in detour.rows {
        layout.move(usage_graph, row, detour.to)
        homes[row] = detour.to
      }

      spares.push_back(detour.vacated)
    }

    if homes == workload.placement { break }

    // The detours are held in place at first, so that their room undoes all the trades that gain
    // nothing. Otherwise each of those could use up a round.
    tidy.remove_waste(edit layout, usage_graph, homes)
    tidy.remove_waste(edit layout, usage_graph, workload.placement)
  }

  by_leaving_out(workload, usage_graph, layout.placement)
}

fn separated(
  jammed: [RowId],
  groups: [List<RowId>],
  before: Placement,
  after: Placement,
) -> List<Jam> {
  var joined = UnionFind(), found = Map<NodeId, Jam>()
  for row in jammed { _ = joined.union(before[row], after[row]) }
  for row in jammed {
    edit jam = found.get_or_insert(joined.find(before[row]), Jam {})
    jam.leavers.get_or_insert(before[row], []).push(row)
  }

  moving = Set.of(jammed)
  for rows in groups {
    node = after[rows[0]]
    if rows.all(row => moving.has(row) and after[row] == node) {
      found[joined.find(node)].arrivals.get_or_insert(node, []).push(rows)
    }
  }

  found.values()
}

// Returns none if each detour would lose all that the jammed moves gain. `spare` has to have room.
// The layout ends as it began.
fn Jam.best_detour(self, edit layout: Layout, usage_graph: UsageGraph, spare: NodeId) -> Detour? {
  at_stake = @gain(edit layout, usage_graph)
  var likeliest = List<Detour>()
  for vacated, arriving in @arrivals {
    var detours = List<Detour>()
    for rows in arriving {
      gains = layout.joint_gains(usage_graph, rows, also: spare).by_node
      fitting = gains.keys().filter(node => layout.room[node] >= rows.size)
      to = fitting.max_by(node => gains[node]) else continue
      if at_stake + gains[to] > 0 { detours.push(Detour { rows, vacated, to, gain: gains[to] }) }
    }

    likeliest.extend(detours.sorted_by(detour => -detour.gain).first_items(detours_to_try))
  }

  likeliest.sort_by(detour => -detour.gain)
  for detour in likeliest {
    if @keeps_its_moves(edit layout, usage_graph, detour) { return detour }
  }

  likeliest.first()
}

// The crossings that leaving out all its moves would add. The layout ends as it began.
fn Jam.gain(self, edit layout: Layout, usage_graph: UsageGraph) -> Int {
  var added = 0, proposed = List<(RowId, NodeId)>()
  for home, rows in @leavers {
    added -= layout.joint_gain(usage_graph, rows, home)
    for row in rows {
      proposed.push((row, layout.placement[row]))
      layout.move(usage_graph, row, home)
    }
  }

  for (row, node) in proposed { layout.move(usage_graph, row, node) }
  added
}

// A row that only left the vacated node to make room would have to go back, and the rows that then
// follow it may undo the detour. The layout ends as it began.
fn Jam.keeps_its_moves(self, edit layout: Layout, usage_graph: UsageGraph, detour: Detour) -> Bool {
  for row in detour.rows { layout.move(usage_graph, row, detour.to) }
  are_all_needed =
    @leavers[detour.vacated].all(row => layout.gain(usage_graph, row, detour.vacated) < 0)
  for row in detour.rows { layout.move(usage_graph, row, detour.vacated) }
  are_all_needed
}
