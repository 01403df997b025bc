import random
import ./plain_jams
import ./samples

// Each node starts with one row, and only the last has room for another.
fn jammed_among_four(placement: List<NodeId>) -> List<RowId> {
  jammed_rows(Workload { capacities: [1, 1, 1, 2], placement: [0, 1, 2, 3] }, placement)
}

test jammed_among_four {
  [0, 1, 2, 3] => []
  [1, 0, 2, 3] => [0, 1]
  [1, 2, 0, 3] => [0, 1, 2]
  [1, 2, 3, 0] => []
  [1, 0, 3, 3] => [0, 1]  // Room that no move joins to them doesn't help.
}

test "the jammed rows are those of the plain model" (seed: u32) {
  var rng = random.new(seed)
  for _ in 0..20 {
    sample = samples.crowded_workload(edit rng)
    var placement = copy sample.placement
    for _ in 0..rng.below(5) {
      placement.swap(rng.below(placement.size), rng.below(placement.size))
    }

    for each in [placement, samples.random_placement(edit rng, sample)] {
      expect jammed_rows(sample, each) == plain_jams.jammed_rows(sample, each)
    }
  }
}
