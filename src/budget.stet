// Searches for the placement that saves the most crossings within a number of moves.
import parallel
import ./layout { Layout }
import ./plan { MaxMoves }
import ./room { ExtraRoom }
import ./tidy
import ./trim
import ./usage { UsageGraph }
import ./workload { Placement, Workload }

// Each of the `starts` has to fit, but may have too many moves, or jammed ones.
pub fn proposals(
  workload: Workload,
  graph: UsageGraph,
  starts: [Placement],
  extra_room: ExtraRoom?,
  max_moves: MaxMoves,
) -> List<Placement> {
  parallel.map(starts, start => {
    var layout = Layout(graph, start, workload.capacities)
    trim.to_limit(edit layout, graph, workload.placement, max_moves)
    tidy.remove_waste(edit layout, graph, workload.placement)
    if extra_room == 0 {
      tidy.without_jams(workload, graph, layout.placement)
    } else {
      layout.placement
    }
  })
}
