import random
import ./crossings
import ./plain_jams
import ./plain_waste
import ./refine
import ./samples
import ./transaction { RowId }
import ./workload { NodeId }

fn planned(text: Str) -> Placement? { make_plan(workload.parse(text)).accepted?.placement }

const pair = "row ann east 0\nrow bo west 0\ntxn transfer ann bo 1"

test "a row joins its partner on the node that has room" {
  expect planned("node east 1\nnode west 2\n{pair}") == [1, 1]
  expect planned("node east 2\nnode west 1\n{pair}") == [0, 0]
}

test "there's no plan if no node has room, or nothing crosses" {
  expect planned("node east 1\nnode west 1\n{pair}") is none
  expect planned("node east 2\nnode west 2\nrow ann east 0\nrow bo west 0\ntxn read ann") is none
  expect planned("") is none
}

test "two full nodes trade rows" {
  expect planned("node east 2\nnode west 2\n{pair}\nrow cy east 0\nrow di west 0") == [1, 1, 0, 0]
}

test "whenever one move would help, there's a plan" (seed: u32) {
  var rng = random.new(seed)
  sample = samples.random_workload(edit rng, nodes: 3, rows: 8, transactions: 6)
  before = crossings.total(sample.transactions, sample.placement)
  for row in 0..8 {
    for node in 0..sample.capacities.size {
      var moved = copy sample.placement
      moved[row] = node
      if samples.fits(sample, moved) and crossings.total(sample.transactions, moved) < before {
        expect make_plan(sample).accepted is not none
      }
    }
  }
}

test "two tight pairs move to an empty node, though no single move or trade helps" {
  text = """
    node east 2
    node west 2
    node spare 4
    row ann east 0
    row bo east 0
    row cy west 0
    row di west 0
    txn read ann; read bo
    txn read ann; read bo
    txn read cy; read di
    txn read cy; read di
    txn read bo; read cy
    """
  expect planned(text) == [2, 2, 2, 2]
}

// A placement that's refused would only show as a worse plan, or as none.
test "no plan has a wasted move, and nor has any placement that's proposed" (seed: u32) {
  var rng = random.new(seed)
  for _ in 0..20 {
    sample = samples.small_workload(edit rng)
    proposed =
      refine.refined(sample, UsageGraph.of(sample), samples.random_placement(edit rng, sample))
    expect plain_waste.needless_moves(sample, proposed) == []
    expect plain_waste.relays(sample, proposed) == []

    chosen = make_plan(sample).accepted else continue
    expect plain_waste.needless_moves(sample, chosen.placement) == []
    expect plain_waste.relays(sample, chosen.placement) == []
  }
}

test "only a jam with no extra room changes the plan, and the other moves' gain is kept" (
  seed: u32,
) {
  var rng = random.new(seed)
  for _ in 0..20 {
    sample = samples.crowded_workload(edit rng)
    usual = make_plan(sample)
    expect usual.crossings_with_room is none and make_plan(sample, extra_room: 1) == usual

    tight = make_plan(sample, extra_room: 0)
    var rest = copy (usual.accepted?.placement else sample.placement)
    with_room = crossings.total(sample.transactions, rest)
    jammed = plain_jams.jammed_rows(sample, rest)
    if jammed.is_empty() {
      expect tight == usual
      continue
    }

    placement = tight.accepted?.placement else sample.placement
    left = crossings.total(sample.transactions, placement)
    for row in jammed { rest[row] = sample.placement[row] }
    expect plain_jams.jammed_rows(sample, placement) == []
    expect tight.crossings_with_room == if left > with_room { with_room } else { none }
    if plain_waste.needless_moves(sample, rest) == [] {
      expect left <= crossings.total(sample.transactions, rest)
    }
  }
}

fn crossings_left(sample: Workload, choice: Choice) -> Int {
  crossings.total(sample.transactions, choice.accepted?.placement else sample.placement)
}

test "a limit only changes a plan that's over it, and says what it cost" (seed: u32) {
  var rng = random.new(seed)
  for _ in 0..5 {
    sample = if rng.below(2) == 0 {
      samples.small_workload(edit rng)
    } else {
      samples.crowded_workload(edit rng)
    }

    (extra_room, max_moves) = (rng.below(2), rng.below(6))
    limited = make_plan(sample, extra_room, max_moves)
    placement = limited.accepted?.placement else sample.placement
    expect samples.moves_to(sample, placement).size <= max_moves

    whole = make_plan(sample, extra_room)
    if (whole.accepted?.moves.size else 0) <= max_moves {
      expect limited.accepted == whole.accepted
    }

    left = crossings_left(sample, limited)
    unlimited = crossings_left(sample, whole)
    usual = make_plan(sample, extra_room: 1, max_moves)
    with_room = crossings_left(sample, usual)
    expect limited.crossings_unlimited == if unlimited < left { unlimited } else { none }
    expect limited.crossings_with_room == if with_room < left { with_room } else { none }

    roomy = [usual, make_plan(sample)].filter_map(choice => choice.accepted?.placement)
    if roomy.all(each => plain_jams.jammed_rows(sample, each) == []) { expect limited == usual }
  }
}

test "if a plan is cut to one move, no other move would save more" (seed: u32) {
  var rng = random.new(seed)
  sample = samples.small_workload(edit rng)
  if (make_plan(sample).accepted?.moves.size else 0) <= 1 { return }

  left = crossings_left(sample, make_plan(sample, max_moves: 1))
  for node, capacity in sample.capacities {
    if sample.placement.count(each => each == node) == capacity { continue }
    for row in 0..sample.placement.size {
      var moved = copy sample.placement
      moved[row] = node
      expect left <= crossings.total(sample.transactions, moved)
    }
  }
}

test "no extra room costs no more than sending one of the usual plan's rows elsewhere" (seed: u32) {
  var rng = random.new(seed)
  for _ in 0..5 {
    var sample = samples.crowded_workload(edit rng)
    sample.node_names.push("new")
    sample.capacities.push(rng.below(3))
    max_moves: MaxMoves? = if rng.below(2) == 0 { none } else { rng.between(2, 5) }

    // A whole plan that's within the limit has to be the plan, even if a limited one is better.
    whole_moves = make_plan(sample, extra_room: 0).accepted?.moves.size else 0
    if max_moves is some(most) and whole_moves <= most { continue }

    usual = make_plan(sample, none, max_moves).accepted else continue
    if plain_jams.jammed_rows(sample, usual.placement) == [] { continue }

    left = crossings_left(sample, make_plan(sample, extra_room: 0, max_moves))
    for move in usual.moves {
      for node in 0..sample.capacities.size {
        var changed = copy usual.placement
        changed[move.row] = node
        if plan.accept(sample, changed, extra_room: 0) is some(rival) {
          expect left <= rival.crossings_after
        }
      }
    }
  }
}

// Tenants of a few sizes start whole, on nodes with hardly any room, and their rows are in any
// order. Each is held together by one transaction, a chain or a star, more than the links between
// them are.
fn linked_tenants(edit rng: random.Rng) -> (Workload, List<List<RowId>>) {
  (nodes, smallest) = (rng.between(2, 4), rng.between(4, 12))
  sizes = List.filled_by(nodes * rng.between(2, 5), _ => smallest + rng.below(2))
  var owners = List<Int>(), tenants = List.filled(sizes.size, List<RowId>())
  for tenant, size in sizes { owners.grow_by(size, tenant) }
  rng.shuffle(edit owners)
  for row, tenant in owners { tenants[tenant].push(row) }

  var sample = Workload {
    capacities: List.filled(nodes, 0),
    placement: owners.map(tenant => NodeId(tenant % nodes)),
  }

  for rows in tenants {
    shape = rng.below(3)
    for at in 1..rows.size {
      used: List<RowId> = if shape == 0 {
        rows
      } else {
        [rows[if shape == 1 { at - 1 } else { 0 }], rows[at]]
      }

      sample.transactions.grow_by(7, samples.reading(used))
      if shape == 0 { break }
    }
  }

  for _ in 0..6 {
    sample.transactions.push(samples.reading([rng.below(owners.size), rng.below(owners.size)]))
  }

  (samples.crowded(edit rng, sample), tenants)
}

test "if a plan is cut down, no trade of two tenants within the limit would save more" (seed: u32) {
  var rng = random.new(seed)
  (sample, tenants) = linked_tenants(edit rng)
  whole = make_plan(sample).accepted else return
  max_moves = min(2 * tenants[0].size + rng.below(9), whole.moves.size - 1)
  left = crossings_left(sample, make_plan(sample, none, max_moves))
  for at, one in tenants {
    for other in tenants[..at] {
      var traded = copy sample.placement
      for row in one { traded[row] = sample.placement[other[0]] }
      for row in other { traded[row] = sample.placement[one[0]] }
      if plan.accept(sample, traded, none, max_moves) is some(rival) {
        expect left <= rival.crossings_after
      }
    }
  }
}

test "each 200 moves trade two tenants of 100 rows" {
  (tenants, max_moves) = each((8, 200), (8, 201), (8, 300), (8, 399), (64, 1600))
  text =
    samples.whole_tenants(List.filled(tenants, 100), reads: 5, links: List.filled(tenants / 2, 1))
  chosen = make_plan(workload.parse(text), none, max_moves).accepted
  expect chosen?.crossings_after == tenants / 2 - max_moves / 200 * 2
}
