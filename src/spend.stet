// Spends the moves that a limit leaves on the changes that save the most crossings for each move.
import parallel
import ./crossings
import ./draft { Draft }
import ./plan { MaxMoves }
import ./trades { Market }
import ./transaction { RowId }
import ./usage { UsageGraph }
import ./workload { NodeId }

// A group is offered this many of its best nodes that have room, and as many that haven't.
const nodes_to_try = 3

// A change may be taken out of turn if it has this much of the rate that it was queued with. That
// limits how often it's tried.
const near_enough = 0.95

// Sending one of the groups to a node. `rate` is the gain for each move.
pub data Offer { group: Size, to: NodeId, gain: Int, cost: Int, rate: F64 }

fn rate_of(gain: Int, cost: Int) -> F64 {
  if cost > 0 { F64(gain) / F64(cost) } else { F64.infinity() }
}

// An offer's rate leaves out the rows that would make room. If they'd raise it, they have better
// offers of their own.
pub fn offers(
  draft: Draft,
  graph: UsageGraph,
  groups: [List<RowId>],
  max_cost: Int,
) -> List<Offer> {
  room = draft.layout.room
  roomiest = room.find_max_by(free => free) else return []
  by_group: List<List<Offer>> = parallel.filled_by(groups.size, group => {
    rows = groups[group]
    if crossings.best_site(rows, draft.layout.placement).crossings > max_cost { return [] }

    held = crossings.rows_by_node(rows, draft.layout.placement)
    var fitting = List<Offer>(), crowding = List<Offer>()
    for to, gain in draft.layout.joint_gains(graph, rows, also: roomiest).by_node {
      incoming = rows.size - (held.get(to) else 0)
      cost = incoming + max(incoming - room[to], 0)
      if incoming == 0 or cost > max_cost { continue }

      edit rivals = if incoming <= room[to] { fitting } else { crowding }
      rivals.push(Offer { group, to, gain, cost, rate: rate_of(gain, incoming) })
    }

    best_few(fitting) + best_few(crowding)
  })

  by_group.join([])
}

fn best_few(rivals: [Offer]) -> List<Offer> {
  rivals.sorted_by(offer => -offer.rate).first_items(nodes_to_try)
}

fn is_better(a: Offer, b: Offer) -> Bool {
  a.rate > b.rate or (a.rate == b.rate and a.gain > b.gain)
}

// Goes through the offers once, best first. Returns whether it took any.
pub fn on_best_offers(
  edit draft: Draft,
  graph: UsageGraph,
  groups: [List<RowId>],
  max_moves: MaxMoves,
) -> Bool {
  gainful = offers(draft, graph, groups, max_moves - draft.moved).filter(offer => offer.gain > 0)
  var market = Market(draft, graph, groups)
  var queue = Heap.of(gainful, is_better), has_gained = false
  while draft.moved < max_moves and queue.pop(is_better) is some(offer) {
    if offer.cost > max_moves - draft.moved { continue }

    // A scan promises the same gain to each of its rows, and only the first few can have it. Moving
    // such rows is slow, so it's worth looking first.
    rows = groups[offer.group]
    if draft.layout.is_scanned(graph, rows[0])
        and lowered(draft, graph, rows, offer) is some(lower) {
      if lower.gain > 0 { queue.push(lower, is_better) }
      continue
    }

    change = market.gather(edit draft, rows, offer.to, max_moves - draft.moved) else continue
    if change.gain <= 0 or draft.moved > max_moves {
      draft.undo(graph, change)
      continue
    }

    actual = Offer {
      ..offer,
      gain: change.gain,
      cost: change.cost,
      rate: rate_of(change.gain, change.cost),
    }

    if actual.rate < near_enough * offer.rate
        and queue.peek() is some(next)
        and is_better(next, actual) {
      draft.undo(graph, change)
      queue.push(actual, is_better)
    } else {
      draft.keep(change)
      has_gained = true
    }
  }

  has_gained
}

// The offer with the gain that it has now, if its rate has fallen too far for it to keep its turn.
fn lowered(draft: Draft, graph: UsageGraph, rows: [RowId], offer: Offer) -> Offer? {
  gain = draft.layout.joint_gain(graph, rows, offer.to)
  rate = rate_of(gain, rows.sum(row => draft.cost(row, offer.to)))
  if rate < near_enough * offer.rate { Offer { ..offer, gain, rate } } else { none }
}
