// Searches for the placement that saves the most crossings within a number of moves.
import parallel
import ./crossings
import ./draft { Draft }
import ./groups
import ./jams
import ./layout { Layout }
import ./plan { MaxMoves }
import ./room { ExtraRoom }
import ./spend { Offer }
import ./tidy
import ./transaction { RowId }
import ./trim
import ./unjam
import ./usage { UsageGraph }
import ./workload { Placement, Workload }

// A change can make others worth taking, so the offers are drawn up again, up to this many times.
const max_rounds = 2

// An exchange visits the whole workload. They're tried a batch at a time, until the sizes that
// they've visited add up to this effort. So a small workload gets many, and a large one a few.
const exchange_effort = 200_000
const batch_size = 4

data Candidate { placement: Placement, crossings: Int, moves: Int }

fn Candidate.rank(self) -> (Int, Int) { (@crossings, @moves) }

type Search {
  workload: read Workload,
  graph: read UsageGraph,
  groups: List<List<RowId>>,  // Rows that may be worth moving together.
  extra_room: ExtraRoom?,
  max_moves: MaxMoves,
}

// Each of the `starts` has to fit, but may have too many moves, or jammed ones.
pub fn propose(
  workload: Workload,
  graph: UsageGraph,
  starts: [Placement],
  extra_room: ExtraRoom?,
  max_moves: MaxMoves,
) -> Placement {
  if max_moves == 0 { return workload.placement }

  found = groups.find(graph, workload.placement, starts, max_moves)
  search = Search { workload, graph, groups: found, extra_room, max_moves }
  completed = parallel.map(
    starts + [workload.placement],
    start => search.completed(Layout(graph, start, workload.capacities)),
  )
  search.exchanged(best_of(completed)).placement
}

fn best_of(candidates: [Candidate]) -> Candidate {
  candidates.min_by(each => each.rank()) else panic("there's always a candidate")
}

// The changes with the best rates needn't add up to the most, as when one move leaves too few for a
// pair. So this forces in an offer that was passed over, gives up other moves to pay for it, and
// keeps the result if it's better.
fn Search.exchanged(self, take best: Candidate) -> Candidate {
  size = @workload.capacities.size
    + @workload.placement.size
    + @workload.transactions.sum(each => each.rows.size)
  before = crossings.total(@workload.transactions, @workload.placement)
  var batches_left = exchange_effort.ceil_div(size * batch_size), has_improved = true
  while has_improved and batches_left > 0 {
    has_improved = false
    draft = @draft_of(best.placement)

    // The likeliest are those that gain the most beyond what their moves gain now, on average.
    going_rate = F64(before - best.crossings) / F64(@max_moves)
    offers = spend.offers(draft, @graph, @groups, @max_moves)
      .sorted_by(offer => going_rate * F64(offer.cost) - F64(offer.gain))
    for batch in offers.chunks(batch_size) {
      rival = best_of(parallel.map(batch, offer => @forced(draft, offer) else best))
      has_improved = rival.rank() < best.rank()
      if has_improved { best = rival }
      batches_left -= 1
      if has_improved or batches_left == 0 { break }
    }
  }

  best
}

fn Search.forced(self, take draft: Draft, offer: Offer) -> Candidate? {
  change = try draft.gather(@graph, @groups[offer.group], offer.to)
  @completed(draft.layout, favored: Set.of(change.sources.keys()))
}

// Cuts the layout down to the limit, and spends any moves that are then left.
fn Search.completed(self, take layout: Layout, favored: Set<RowId> = Set()) -> Candidate {
  trim.to_limit(edit layout, @graph, @workload.placement, @max_moves, favored)
  var best = @candidate(@tidied(layout))
  for _ in 0..max_rounds {
    var draft = @draft_of(best.placement)
    if draft.moved == @max_moves
        or not spend.on_best_offers(edit draft, @graph, @groups, @max_moves) {
      break
    }

    // The new moves can make a detour needless, and mending that jam may cost more than they gain.
    spent = @candidate(@tidied(draft.layout))
    if best.rank() < spent.rank() { break }
    best = spent
  }

  best
}

fn Search.candidate(self, placement: Placement) -> Candidate {
  Candidate {
    placement,
    crossings: crossings.total(@workload.transactions, placement),
    moves: plan.moves_between(@workload.placement, placement).size,
  }
}

fn Search.draft_of(self, placement: Placement) -> Draft {
  Draft(@graph, Layout(@graph, placement, @workload.capacities), @workload.placement, @extra_room)
}

fn Search.tidied(self, take layout: Layout) -> Placement {
  tidy.remove_waste(edit layout, @graph, @workload.placement)
  if not jams.can_jam(@extra_room) { return layout.placement }
  unjam.by_detours(@workload, @graph, @groups, layout)
}
