import random
import ./crossings
import ./plain_jams
import ./samples { reading }
import ./workload { Workload }

fn untouched(sample: Workload, graph: UsageGraph, extra_room: ExtraRoom?) -> Draft {
  Draft(graph, Layout(graph, sample.placement, sample.capacities), sample.placement, extra_room)
}

fn gathered(
  sample: Workload,
  rows: [RowId],
  to: NodeId,
  extra_room: ExtraRoom? = none,
) -> Placement {
  graph = UsageGraph.of(sample)
  var draft = untouched(sample, graph, extra_room)
  _ = draft.gather(graph, rows, to)
  draft.layout.placement
}

test "the row with the most to gain makes room, and goes where that won't jam" {
  sample = Workload {
    capacities: [3, 2, 1],
    placement: [0, 0, 0, 1, 1],
    transactions: [reading([0, 3]), reading([0, 1]), reading([2, 4])],
  }

  expect gathered(sample, [3], to: 0) == [0, 0, 1, 0, 1]
  expect gathered(sample, [3], to: 0, extra_room: 0) == [0, 0, 2, 0, 1]
  expect gathered(sample, [3, 4], to: 2) == sample.placement
}

test "with no extra room, a first step never jams" (seed: u32) {
  var rng = random.new(seed)
  sample = samples.crowded_workload(edit rng)
  placement =
    gathered(sample, sample.transactions[0].rows, rng.below(sample.capacities.size), extra_room: 0)
  expect plain_jams.jammed_rows(sample, placement) == []
}

test "a step fits, knows its gain and its cost, and can be taken back" (seed: u32) {
  var rng = random.new(seed)
  sample = samples.crowded_workload(edit rng)
  graph = UsageGraph.of(sample)
  var draft = untouched(sample, graph, none)
  for transaction in sample.transactions {
    (before, moved, to) = (draft.layout.placement, draft.moved, rng.below(sample.capacities.size))
    step = draft.gather(graph, transaction.rows, to) else {
      expect draft.layout.placement == before
      continue
    }

    after = draft.layout.placement
    expect transaction.rows.all(row => after[row] == to)
      and draft.layout.room.all(room => room >= 0)
    expect step.gain
      == crossings.total(sample.transactions, before) - crossings.total(sample.transactions, after)
    expect draft.moved == samples.moves_to(sample, after).size and step.cost == draft.moved - moved
    if rng.below(2) == 0 {
      draft.undo(graph, step)
      expect draft.layout.placement == before
    }
  }
}
