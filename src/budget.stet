// Searches for the placement that saves the most crossings within a number of moves.
import parallel
import ./draft { Draft }
import ./groups
import ./layout { Layout }
import ./plan { MaxMoves }
import ./room { ExtraRoom }
import ./spend
import ./tidy
import ./transaction { RowId }
import ./trim
import ./usage { UsageGraph }
import ./workload { Placement, Workload }

// A step can make others worth taking, so the offers are drawn up again, up to this many times.
const max_rounds = 4

type Search {
  workload: read Workload,
  graph: read UsageGraph,
  groups: List<List<RowId>>,  // Rows that may be worth moving together.
  extra_room: ExtraRoom?,
  max_moves: MaxMoves,
}

// Each of the `starts` has to fit, but may have too many moves, or jammed ones.
pub fn proposals(
  workload: Workload,
  graph: UsageGraph,
  starts: [Placement],
  extra_room: ExtraRoom?,
  max_moves: MaxMoves,
) -> List<Placement> {
  found = groups.find(graph, workload.placement, starts, max_moves)
  search = Search { workload, graph, groups: found, extra_room, max_moves }
  parallel.map(
    starts + [workload.placement],
    start => search.completed(Layout(graph, start, workload.capacities)),
  )
}

// Cuts the layout down to the limit, and spends any moves that are then left.
fn Search.completed(self, take layout: Layout) -> Placement {
  trim.to_limit(edit layout, @graph, @workload.placement, @max_moves)
  var placement = @tidied(layout)
  for _ in 0..max_rounds {
    var draft = @draft_of(placement)
    if draft.moved == @max_moves
        or not spend.on_best_offers(edit draft, @graph, @groups, @max_moves) {
      break
    }

    placement = @tidied(draft.layout)
  }

  placement
}

fn Search.draft_of(self, placement: Placement) -> Draft {
  Draft(@graph, Layout(@graph, placement, @workload.capacities), @workload.placement, @extra_room)
}

fn Search.tidied(self, take layout: Layout) -> Placement {
  tidy.remove_waste(edit layout, @graph, @workload.placement)
  if @extra_room != 0 { return layout.placement }
  tidy.without_jams(@workload, @graph, layout.placement)
}
