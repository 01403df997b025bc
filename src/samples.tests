// Workloads for the other modules' tests, and plain questions to ask of their placements.
import random
import ./plan { Move }
import ./transaction { RowId, Step, Transaction }
import ./workload { NodeId, Placement, Workload }

// Makes a workload whose nodes have from zero to two free places each. Its values are small, so
// that some transfers abort, and the order of transactions matters.
pub fn random_workload(edit rng: random.Rng, nodes: Int, rows: Int, transactions: Int) -> Workload {
  placement = List.filled_by(rows, _ => Size(rng.below(nodes)))
  Workload {
    node_names: List.filled_by(nodes, node => "n{node}"),
    capacities: List.filled_by(
      nodes,
      node => Size(placement.count(each => each == node) + rng.below(3)),
    ),
    row_names: List.filled_by(rows, row => "r{row}"),
    placement,
    values: List.filled_by(rows, _ => rng.below(20)),
    transactions: List.filled_by(
      transactions,
      _ => Transaction(List.filled_by(rng.between(1, 3), _ => random_step(edit rng, rows))),
    ),
  }
}

// Makes a small workload of any shape, from one with mostly lone rows to one with none.
pub fn small_workload(edit rng: random.Rng) -> Workload {
  (nodes, rows, transactions) = (rng.between(2, 5), rng.between(4, 16), rng.between(1, 16))
  random_workload(edit rng, nodes, rows, transactions)
}

pub fn crowded_workload(edit rng: random.Rng) -> Workload {
  sample = small_workload(edit rng)
  crowded(edit rng, sample)
}

// Leaves the workload's nodes from zero to two free places between them.
pub fn crowded(edit rng: random.Rng, take sample: Workload) -> Workload {
  for node, edit capacity in sample.capacities {
    capacity = sample.placement.count(each => each == node)
  }

  for _ in 0..rng.below(3) { sample.capacities[rng.below(sample.capacities.size)] += 1 }
  sample
}

// Deals the workload's rows out at random, within its capacities.
pub fn random_placement(edit rng: random.Rng, workload: Workload) -> Placement {
  var places = List<NodeId>()
  for node, capacity in workload.capacities { places.grow_by(capacity, node) }
  rng.sample(places, workload.placement.size)
}

pub fn moves_to(workload: Workload, placement: Placement) -> List<Move> {
  var moves = List<Move>()
  for row, from in workload.placement {
    if from != placement[row] { moves.push(Move { row, from, to: placement[row] }) }
  }

  moves
}

// A plain count, which shares no code with the check in plan.stet.
pub fn fits(workload: Workload, placement: Placement) -> Bool {
  for node, capacity in workload.capacities {
    if placement.count(each => each == node) > capacity { return false }
  }

  true
}

pub fn reading(rows: [RowId]) -> Transaction { Transaction(rows.map(row => Step.look(row))) }

fn random_step(edit rng: random.Rng, rows: Int) -> Step {
  row = rng.below(rows)
  match rng.below(6) {
    0 => :look(row)
    1 => :set(row, rng.below(20))
    2 => :add(row, rng.between(-5, 9))
    else => :transfer(row, rng.below(rows), rng.below(9))
  }
}

// Whole tenants of these sizes fill two nodes in turn, and their rows are declared in turn. Each is
// read whole `reads` times, and each on west shares `links` transactions with the one before it.
pub fn whole_tenants(sizes: [Int], reads: Int, links: [Int]) -> Text {
  var text = "node east {sizes.sum() / 2}\nnode west {sizes.sum() / 2}\n"
  for row in 0..(sizes.max() else 0) {
    for tenant, size in sizes {
      if row < size {
        text += "row t{tenant}r{row} {if tenant % 2 == 0 { "east" } else { "west" }} 0\n"
      }
    }
  }

  for tenant, size in sizes {
    steps = List.filled_by(size, row => "read t{tenant}r{row}")
    text += "txn {steps.join("; ")}\n".repeat(reads)
    if tenant % 2 == 1 {
      text += "txn read t{tenant}r0; read t{tenant - 1}r0\n".repeat(links[tenant / 2])
    }
  }

  text
}
