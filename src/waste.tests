import random
import ./plain_waste
import ./samples

test "the checks for wasted moves agree with a plain model" (seed: u32) {
  var rng = random.new(seed)
  sample = samples.small_workload(edit rng)

  // Nearly every random placement has a needless move, so they're taken out one at a time.
  var placement = samples.random_placement(edit rng, sample)
  loop {
    needless = plain_waste.needless_moves(sample, placement)
    expect has_needless_move(sample, placement) == not needless.is_empty()
    expect relays_a_lone_row(sample, placement)
      == not plain_waste.relays(sample, placement).is_empty()

    row = rng.choice(needless) else break
    placement[row] = sample.placement[row]
  }
}
