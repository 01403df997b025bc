import ./crossings
import ./model
import ./meter { Arrival }
import ./planner
import ./samples

const stormy = Faults { loss: 30, repeats: 30, lag: 30 }

fn sample_for(seed: Int) -> Workload {
  var rng = random.new(seed)
  samples.random_workload(edit rng, nodes: 3, rows: 8, transactions: 30)
}

test "clients that share rows get a serial outcome, through faults and restarts" (seed: u32) {
  sample = sample_for(seed)
  finished = run(sample, [], Settings { seed, clients: 5, faults: stormy, restarts: 20 })
  model.expect_serial_outcome(sample, finished.cluster, sample.placement)
  expect finished.traffic.lost > 0 and finished.restarts > 0
}

test "with one client and no faults, each crossing costs one round trip" (seed: u32) {
  sample = sample_for(seed)
  latencies = run(sample, [], Settings { clients: 1 }).cluster.driver.latencies
  expect latencies.sum() == 2 * (30 + crossings.total(sample.transactions, sample.placement))
}

test "an empty workload ends at once" {
  finished = run(Workload {}, [], Settings { restarts: 5 })
  expect finished.traffic == Traffic {} and finished.restarts == 0
}

test "rows that move under running transactions keep a serial outcome" (seed: u32) {
  sample = sample_for(seed)
  chosen = planner.make_plan(sample) else return
  faults = each(Faults {}, stormy)
  finished = run(sample, chosen.moves, Settings { seed, clients: 5, faults, restarts: each(0, 20) })
  model.expect_serial_outcome(sample, finished.cluster, chosen.placement)
  expect finished.meter.arrivals.keys().sorted() == chosen.moves.map(move => move.row)
}

test "a transaction that needs a row pulls it, and waits one round trip" {
  sample = workload.parse("""
    node east 3
    node west 2
    row ann east 0
    row bo east 0
    row cy east 0
    txn add cy 1
    txn add bo 1
    """)
  finished = run(
    sample,
    [Move { row: 0, from: 0, to: 1 }, Move { row: 1, from: 0, to: 1 }],
    Settings { clients: 1 },
  )
  expect finished.meter.arrivals == Map.of_pairs([
    (1, Arrival { time: 5, cause: :pull }),
    (0, Arrival { time: 11, cause: :background }),
  ])
  expect finished.meter.delays == Map.of_pairs([(1, 2)])
  expect finished.cluster.driver.latencies == [2, 4]
}
