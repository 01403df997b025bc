import random
import ./crossings
import ./groups
import ./layout { Layout }
import ./plain_jams
import ./samples

test "a step fits and knows its gain and its cost, and a first one never jams" (seed: u32) {
  var rng = random.new(seed)
  sample = samples.crowded_workload(edit rng)
  graph = UsageGraph.of(sample)
  extra_room = rng.below(2)
  found = groups.find(graph, sample.placement, [], limit: 9)
  var draft =
    Draft(graph, Layout(graph, sample.placement, sample.capacities), sample.placement, extra_room)
  var market = Market(draft, graph, found)
  for rows in reverse found {
    (before, moved, to) = (draft.layout.placement, draft.moved, rng.below(sample.capacities.size))
    step = market.gather(edit draft, rows, to, max_cost: 9) else {
      expect draft.layout.placement == before
      continue
    }

    after = draft.layout.placement
    expect rows.all(row => after[row] == to) and draft.layout.room.all(room => room >= 0)
    expect step.gain
      == crossings.total(sample.transactions, before) - crossings.total(sample.transactions, after)
    expect step.cost == samples.moves_to(sample, after).size - moved
    if extra_room == 0 and moved == 0 { expect plain_jams.jammed_rows(sample, after) == [] }
  }
}
