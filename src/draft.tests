import random
import ./crossings
import ./plain_jams
import ./samples { reading }
import ./workload { Workload }

pub fn untouched(sample: Workload, graph: UsageGraph, extra_room: ExtraRoom?) -> Draft {
  Draft(graph, Layout(graph, sample.placement, sample.capacities), sample.placement, extra_room)
}

fn gathered(
  sample: Workload,
  rows: [RowId],
  to: NodeId,
  extra_room: ExtraRoom? = none,
) -> Placement {
  graph = UsageGraph.of(sample)
  var draft = untouched(sample, graph, extra_room)
  _ = draft.gather(graph, rows, to)
  draft.layout.placement
}

test "the row with the most to gain makes room, and goes where that won't jam" {
  sample = Workload {
    capacities: [3, 2, 1],
    placement: [0, 0, 0, 1, 1],
    transactions: [reading([0, 3]), reading([0, 1]), reading([2, 4])],
  }

  expect gathered(sample, [3], to: 0) == [0, 0, 1, 0, 1]
  expect gathered(sample, [3], to: 0, extra_room: 0) == [0, 0, 2, 0, 1]
  expect gathered(sample, [3, 4], to: 2) == sample.placement
}

test "with no extra room, a first change never jams" (seed: u32) {
  var rng = random.new(seed)
  sample = samples.crowded_workload(edit rng)
  placement =
    gathered(sample, sample.transactions[0].rows, rng.below(sample.capacities.size), extra_room: 0)
  expect plain_jams.jammed_rows(sample, placement) == []
}

// Expects that the change took the draft from `before` to a placement that fits and has the rows on
// `to`, and that it knows its gain and its cost. If there's no change, nothing may have moved.
pub fn expect_gathered(
  sample: Workload,
  before: Placement,
  draft: Draft,
  rows: [RowId],
  to: NodeId,
  taken: Change?,
) {
  after = draft.layout.placement
  expect draft.moved == samples.moves_to(sample, after).size
  change = taken else {
    expect after == before
    return
  }

  expect rows.all(row => after[row] == to) and draft.layout.room.all(room => room >= 0)
  expect change.gain
    == crossings.total(sample.transactions, before) - crossings.total(sample.transactions, after)
  expect change.cost == draft.moved - samples.moves_to(sample, before).size
}

test "a change fits, knows its gain and its cost, and can be taken back" (seed: u32) {
  var rng = random.new(seed)
  sample = samples.crowded_workload(edit rng)
  graph = UsageGraph.of(sample)
  var draft = untouched(sample, graph, none)
  for transaction in sample.transactions {
    (before, to) = (draft.layout.placement, rng.below(sample.capacities.size))
    taken = draft.gather(graph, transaction.rows, to)
    expect_gathered(sample, before, draft, transaction.rows, to, taken)
    if taken is some(change) and rng.below(2) == 0 {
      draft.undo(graph, change)
      expect draft.layout.placement == before
    }
  }
}
