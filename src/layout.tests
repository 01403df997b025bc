import random
import ./crossings
import ./samples
import ./workload { Workload }

test "a move changes the crossings by exactly the gain that was predicted" (seed: u32) {
  var rng = random.new(seed)
  sample = samples.random_workload(edit rng, nodes: 4, rows: 7, transactions: 10)
  graph = UsageGraph.of(sample)
  var layout = Layout(graph, sample.placement, sample.capacities)
  for _ in 0..20 {
    (row, to) = (rng.below(7), rng.below(4))
    before = crossings.total(sample.transactions, layout.placement)
    gain = layout.gain(graph, row, to)
    layout.move(graph, row, to)
    expect crossings.total(sample.transactions, layout.placement) == before - gain
    expect layout.room[to] == sample.capacities[to] - layout.placement.count(node => node == to)
  }
}

test "rows that go to one node change the crossings by exactly their joint gain" (seed: u32) {
  var rng = random.new(seed)
  sample = samples.random_workload(edit rng, nodes: 4, rows: 7, transactions: 10)
  graph = UsageGraph.of(sample)
  (rows, also) = (sample.transactions[0].rows, rng.below(4))
  gains = Layout(graph, sample.placement, sample.capacities).joint_gains(graph, rows, also).by_node
  before = crossings.total(sample.transactions, sample.placement)
  expect gains.has(also)
  for to, gain in gains {
    var moved = copy sample.placement
    for row in rows { moved[row] = to }
    expect crossings.total(sample.transactions, moved) == before - gain
  }
}

test "with scans, each gain that's listed is exact too" (seed: u32) {
  var rng = random.new(seed)
  nodes = rng.between(2, 30)
  var sample = samples.random_workload(edit rng, nodes, rows: 150, transactions: 20)
  sample.placement = List.filled_by(150, row => NodeId(row % nodes))
  every_row = List.filled_by(150, row => RowId(row))
  for _ in 0..2 {
    sample.transactions.push(samples.reading(rng.sample(every_row, rng.between(130, 150))))
  }

  graph = UsageGraph.of(sample)
  var layout = Layout(graph, sample.placement, sample.capacities)
  expect layout.tallies.any(tally => tally.is_scan())
  for _ in 0..rng.below(9) { layout.move(graph, rng.below(150), rng.below(nodes)) }

  (rows, also) = (rng.sample(every_row, rng.between(1, 4)), NodeId(rng.below(nodes)))
  for to, gain in layout.joint_gains(graph, rows, also).by_node {
    recounted = recounted_gain(sample, layout.placement, rows, to)
    fits = rows.count(row => layout.placement[row] != to) <= layout.room[to]
    expect if fits { gain == recounted } else { gain <= recounted }
  }

  expect layout.gain(graph, rows[0], also)
    == recounted_gain(sample, layout.placement, rows[..1], also)
  for savings in [
    layout.savings(graph, rows[0]),
    layout.savings_with_room(graph, rows[0], [also]),
  ] {
    for to, _ in savings.by_node {
      expect savings.gain(to) == recounted_gain(sample, layout.placement, rows[..1], to)
    }
  }
}

fn recounted_gain(sample: Workload, placement: Placement, rows: [RowId], to: NodeId) -> Int {
  var moved = copy placement
  for row in rows { moved[row] = to }
  crossings.total(sample.transactions, placement) - crossings.total(sample.transactions, moved)
}

test "if a scan ties on many nodes and only one has room, some row is shown that one" {
  var capacities = List.filled(50, Size(4))
  roomy = each(0, 17, 49)
  capacities[roomy] += 1
  sample = Workload {
    capacities,
    placement: List.filled_by(200, row => NodeId(row % 50)),
    transactions: [samples.reading(List.filled_by(200, row => row))],
  }

  graph = UsageGraph.of(sample)
  layout = Layout(graph, sample.placement, capacities)
  expect graph.edges[0].rows.any(
    row => row % 50 != roomy and layout.savings(graph, row).by_node.has(roomy)
  )
}
