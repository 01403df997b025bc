import ./crossings
import ./model
import ./meter { Arrival }
import ./planner
import ./samples
import ./store { Assignment }
import ./workload { Placement }

const stormy = Faults { loss: 30, repeats: 30, lag: 30 }

fn sample_for(seed: Int) -> Workload {
  var rng = random.new(seed)
  samples.random_workload(edit rng, nodes: 3, rows: 8, transactions: 30)
}

test "clients that share rows get a serial outcome, through faults and restarts" (seed: u32) {
  sample = sample_for(seed)
  finished = run(sample, [], Settings { seed, clients: 5, faults: stormy, restarts: 20 })
  model.expect_serial_outcome(sample, finished.cluster, sample.placement)
  expect finished.traffic.lost > 0 and finished.restarts > 0
}

test "with one client and no faults, each crossing costs one round trip" (seed: u32) {
  sample = sample_for(seed)
  latencies = run(sample, [], Settings { clients: 1 }).cluster.driver.latencies
  expect latencies.sum() == 2 * (30 + crossings.total(sample.transactions, sample.placement))
}

test "an empty workload ends at once" {
  finished = run(Workload {}, [], Settings { restarts: 5 })
  expect finished.traffic == Traffic {} and finished.restarts == 0
}

test "rows that move under running transactions keep a serial outcome" (seed: u32) {
  sample = sample_for(seed)
  chosen = planner.make_plan(sample).accepted else return
  faults = each(Faults {}, stormy)
  finished = run(sample, chosen.moves, Settings { seed, clients: 5, faults, restarts: each(0, 20) })
  model.expect_serial_outcome(sample, finished.cluster, chosen.placement)
  expect finished.meter.arrivals.keys().sorted() == chosen.moves.map(move => move.row)
}

// The transaction is undecided, and one of its rows has yet to reach the node that the plan gives
// it.
fn could_be_delayed(cluster: Cluster, sample: Workload, ending: Placement, id: Size) -> Bool {
  not cluster.nodes.any(node => node.coordinator.log.has(id))
    and sample.transactions[id].rows.any(
      row => not cluster.nodes[ending[row]].owner.store.rows.has(row)
    )
}

// The workloads are short, so that rows are still moving when the late messages arrive.
test "only time in which a transaction lacks a moving row counts as its delay" (seed: u32) {
  var rng = random.new(seed)
  count = rng.between(1, 8)
  sample = samples.random_workload(edit rng, nodes: 3, rows: 8, transactions: count)
  chosen = planner.make_plan(sample).accepted else return
  faults = Faults { loss: rng.below(60), repeats: rng.below(100), lag: each(0, 30) }
  restarts = each(0, 20)
  var simulation = Simulation(sample, chosen.moves, Settings { seed, clients: 8, faults })
  var allowed = List.filled(count, 0)
  simulation.start_timers(restarts)
  loop {
    waiting = List.filled_by(
      count,
      id => could_be_delayed(simulation.cluster, sample, chosen.placement, id),
    )
    since = simulation.network.now
    if not simulation.step(restarts) { break }

    for id in 0..count {
      if waiting[id] { allowed[id] += simulation.network.now - since }
    }
  }

  for id, delay in simulation.meter.delays { expect 0 <= delay <= allowed[id] }
}

test "a transaction that needs a row pulls it, and waits one round trip" {
  sample = workload.parse("""
    node east 3
    node west 2
    row ann east 0
    row bo east 0
    row cy east 0
    txn add cy 1
    txn add bo 1
    """)
  finished = run(
    sample,
    [Move { row: 0, from: 0, to: 1 }, Move { row: 1, from: 0, to: 1 }],
    Settings { clients: 1 },
  )
  expect finished.meter.arrivals == Map.of_pairs([
    (1, Arrival { time: 5, cause: :pull }),
    (0, Arrival { time: 11, cause: :background }),
  ])
  expect finished.meter.delays == Map.of_pairs([(1, 2)])
  expect finished.cluster.driver.latencies == [2, 4]
}

// Each of two nodes is running a transaction whose first request for a lock was lost.
fn two_busy_nodes(sample: Workload, seed: Int) -> Simulation {
  var simulation = Simulation(sample, [], Settings { seed })
  submissions = simulation.cluster.tick(:driver, 0)
  for envelope in submissions.envelopes { _ = simulation.cluster.deliver(envelope, 0) }
  simulation
}

const two_local_transactions = """
  node east 1
  node west 1
  row ann east 0
  row bo west 0
  txn add ann 1
  txn add bo 1
  """

test "a crash takes one node down for 1 to 30 ms, and wipes that node's memory" (seed: u32) {
  sample = workload.parse(two_local_transactions)
  var simulation = two_busy_nodes(sample, seed)
  simulation.crash(limit: 1)
  expect simulation.is_up(:node(0)) != simulation.is_up(:node(1))
  for node in 0..2 {
    asks_again = not simulation.cluster.tick(:node(node), 0).envelopes.is_empty()
    expect asks_again == simulation.is_up(:node(node))
  }

  simulation.network.schedule(30, :tick)
  expect simulation.network.next() is some(:tick)
  expect simulation.is_up(:node(0)) and simulation.is_up(:node(1))
}

test "any node can crash" {
  sample = workload.parse(two_local_transactions)
  var simulation = two_busy_nodes(sample, seed: 1)
  for _ in 0..20 { simulation.crash(limit: 20) }
  expect not simulation.is_up(:node(0)) and not simulation.is_up(:node(1))
}

test "a node that's down misses its messages and its timer" {
  sample = workload.parse(two_local_transactions)
  var simulation = two_busy_nodes(sample, seed: 1)
  is_down = each(false, true)
  if is_down { simulation.down_until[0] = 1 }

  simulation.tick_at(:node(0))
  expect simulation.network.is_idle() == is_down

  simulation.deliver(:to_node(0, :adopt(Assignment {})))
  expect simulation.cluster.nodes[0].owner.store.has_plan != is_down
}

test "every accepted plan finishes within its extra room, through faults and restarts" (seed: u32) {
  var rng = random.new(seed)
  sample = samples.crowded_workload(edit rng)
  extra_room = each(0, 1)
  chosen = planner.make_plan(sample, extra_room).accepted else return
  settings = Settings { seed, pace: each(1, 50), extra_room, faults: stormy, restarts: 20 }
  finished = run(sample, chosen.moves, settings)
  model.expect_serial_outcome(sample, finished.cluster, chosen.placement)
  expect finished.meter.arrivals.keys().sorted() == chosen.moves.map(move => move.row)
  for node, peak in finished.meter.peak_rows { expect peak <= sample.capacities[node] + extra_room }
}

// At worst, a request goes to the row's destination, which pulls the row before it answers.
test "with one client and no faults, no transaction waits for a node to have room" (seed: u32) {
  var rng = random.new(seed)
  sample = samples.crowded_workload(edit rng)
  chosen = planner.make_plan(sample, extra_room: 0).accepted else return
  finished = run(sample, chosen.moves, Settings { clients: 1, extra_room: 0 })
  for id, latency in finished.cluster.driver.latencies {
    rows = sample.transactions[id].rows.size
    expect latency <= 2 + 4 * rows and (finished.meter.delays.get(id) else 0) <= 2 * rows
  }
}

test "a limited node with room for every row takes them from all its sources at once" {
  sample = Workload {
    capacities: [3, 3, 6],
    placement: [0, 0, 0, 1, 1, 1],
    values: List.filled(6, 0),
  }

  moves = samples.moves_to(sample, List.filled(6, Size(2)))
  arrivals = run(sample, moves, Settings { extra_room: 0 }).meter.arrivals
  expect arrivals.map((_, arrival) => arrival.time) == [12, 12, 22, 22, 32, 32]
}
