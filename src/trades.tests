import random
import ./draft { expect_gathered, untouched }
import ./groups
import ./plain_jams
import ./samples

test "a change fits and knows its gain and its cost, and a first one never jams" (seed: u32) {
  var rng = random.new(seed)
  sample = samples.crowded_workload(edit rng)
  graph = UsageGraph.of(sample)
  extra_room = rng.below(2)
  found = groups.find(graph, sample.placement, [], limit: 9)
  var draft = untouched(sample, graph, extra_room)
  var market = Market(draft, graph, found)
  for rows in reverse found {
    (before, moved, to) = (draft.layout.placement, draft.moved, rng.below(sample.capacities.size))
    change = market.gather(edit draft, rows, to, max_cost: 9)
    expect_gathered(sample, before, draft, rows, to, change)
    if extra_room == 0 and moved == 0 {
      expect plain_jams.jammed_rows(sample, draft.layout.placement) == []
    }
  }
}
