import random
import ./plain_jams
import ./samples
import ./workload { Placement }

// The nodes partway through a plan. Here a row moves as soon as it's admitted.
type Progress { limits: List<Limit>, placement: Placement, intakes: Map<NodeId, Intake> }

fn Progress.new(sample: Workload, moves: [Move], extra: ExtraRoom) -> Progress {
  Progress {
    limits: sample.capacities.map(capacity => Limit { capacity, extra }),
    placement: sample.placement,
    intakes: for_nodes(sample, moves, extra),
  }
}

fn Progress.load(self, node: NodeId) -> Int { @placement.count(each => each == node) }

fn Progress.pull(edit self, move: Move) -> Bool {
  is_admitted = @intakes[move.to].admit(move.row, @limits[move.to], @load(move.to))
  if is_admitted { @placement[move.row] = move.to }
  is_admitted
}

// Tries every order in which the remaining rows could be admitted.
fn expect_no_dead_end(progress: Progress, moves: [Move], edit seen: Set<Placement>) {
  if not seen.add(progress.placement) { return }

  remaining = moves.filter(move => progress.placement[move.row] != move.to)
  var is_stuck = not remaining.is_empty()
  for move in remaining {
    limit = progress.limits[move.to]
    free = limit.capacity + limit.extra - progress.load(move.to)
    var next = copy progress
    if next.pull(move) {
      expect free > 0
      is_stuck = false
      expect_no_dead_end(next, moves, edit seen)
    } else {
      expect free < remaining.count(each => each.to == move.to)
      expect free == 0 or limit.extra == 0
    }
  }

  expect not is_stuck
}

test "in whatever order rows are pulled, no node goes over and every move can be made" (seed: u32) {
  var rng = random.new(seed)
  for _ in 0..20 {
    nodes = rng.between(2, 6)
    roomy = samples.random_workload(edit rng, nodes, rows: 9, transactions: 0)
    sample = samples.crowded(edit rng, roomy)
    ending = samples.random_placement(edit rng, sample)
    extra = if plain_jams.jammed_rows(sample, ending).is_empty() { 0 } else { 1 }
    moves = samples.moves_to(sample, ending)
    var seen = Set<Placement>()
    expect_no_dead_end(Progress(sample, moves, extra), moves, edit seen)
  }
}

// Nodes 0 and 1 trade rows 0 and 1. Row 2 leaves node 0 for the only free place, and row 3 is to
// replace it.
test "a row can't have the place that a trade needs" {
  sample = Workload { capacities: [2, 1, 1, 1], placement: [0, 1, 0, 3] }
  moves = samples.moves_to(sample, [1, 0, 2, 0])
  var progress = Progress(sample, moves, extra: 0)
  expect progress.pull(moves[2]) and not progress.pull(moves[3])
  for row in [1, 0, 3] { expect progress.pull(moves[row]) }

  // Nor can it in the background, where its turn comes first if the moves are listed backward.
  var backward = for_nodes(sample, moves.reversed(), extra_room: 0)
  expect backward[0].admit_next(progress.limits[0], used: 2) is none
  for row in [1, 3] {
    expect backward[0].admit_next(progress.limits[0], used: 1) == row
  }

  expect backward[0].admit_next(progress.limits[0], used: 1) is none
}

test "where the moves form no ring, any row can have a free place" {
  sample = Workload { capacities: [2, 1, 1, 1, 1], placement: [1, 2, 0, 3] }
  moves = samples.moves_to(sample, [0, 0, 4, 1])
  var progress = Progress(sample, moves, extra: 0)
  expect progress.pull(moves[each(0, 1)])
}
