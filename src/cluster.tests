// An adversary that's harsher than the simulated network. It can deliver any message that was ever
// sent, at any time and as often as it likes, and the clock that it shows the nodes jumps about.
import random
import ./model
import ./plain_jams
import ./samples

type Adversary {
  rng: random.Rng,
  sample: Workload,
  moves: List<Move>,
  extra_room: ExtraRoom?,
  ever_sent: List<Envelope> = [],
  undelivered: List<Envelope> = [],
  stamps: List<Int>,  // The latest that each row has had.
}

fn Adversary.collect(edit self, out: Outbox) {
  @ever_sent.extend(out.envelopes)
  @undelivered.extend(out.envelopes)
}

fn Adversary.meddle(edit self, edit cluster: Cluster) {
  now = @rng.below(20)
  match @rng.below(20) {
    0 => cluster.restart(@rng.below(cluster.nodes.size))
    1 => @collect(cluster.tick(:driver, now))
    2 => @collect(cluster.tick(:node(@rng.below(cluster.nodes.size)), now))
    3..=7 => if @rng.choice(@ever_sent) is some(envelope) {
      @collect(cluster.deliver(envelope, now))
    }
    else => if not @undelivered.is_empty() {
      envelope = @undelivered.swap_remove(@rng.below(@undelivered.size))
      if @rng.below(5) > 0 { @collect(cluster.deliver(envelope, now)) }
    }
  }
}

// Ticks every timer once, and then delivers messages until there are no more.
fn Adversary.relent(edit self, edit cluster: Cluster) {
  @collect(cluster.tick(:driver, 0))
  for id in 0..cluster.nodes.size { @collect(cluster.tick(:node(id), 0)) }
  while @undelivered.pop() is some(envelope) {
    @collect(cluster.deliver(envelope, 0))
    @expect_rows_intact(cluster)
    @expect_room_kept(cluster)
  }
}

// Each row can be used on one node, or else it's on its way, and it never goes back in time.
fn Adversary.expect_rows_intact(edit self, cluster: Cluster) {
  for id in 0..@stamps.size {
    usable = cluster.nodes.filter_map(each => each.owner.store.rows.get(id)?.stamp)
    on_the_way = cluster.nodes.filter_map(each => each.owner.store.in_transit.get(id)?.stamp)
    copies = if usable.is_empty() { on_the_way } else { usable }
    expect copies.size == 1 and copies[0] >= @stamps[id]
    @stamps[id] = copies[0]
  }
}

// No node is over its limit, and a row that has left its source has a place at its destination.
fn Adversary.expect_room_kept(self, cluster: Cluster) {
  extra = @extra_room else return
  for id, each in cluster.nodes {
    held = each.owner.store.rows.size + each.owner.store.in_transit.size
    expect held <= @sample.capacities[id] + extra
  }

  for move in @moves {
    source = cluster.nodes[move.from].owner.store
    destination = cluster.nodes[move.to].owner.store
    expect source.rows.has(move.row)
      or destination.reserved.has(move.row)
      or destination.rows.has(move.row)
  }
}

// Meddles for a while, and then expects the work to end rightly.
fn attack(
  rng: random.Rng,
  sample: Workload,
  placement: List<NodeId>,
  pace: Pace,
  extra_room: ExtraRoom?,
) {
  moves = samples.moves_to(sample, placement)
  var cluster = Cluster(sample, moves, 3, pace, extra_room)
  var adversary = Adversary {
    rng,
    sample,
    moves,
    extra_room,
    stamps: List.filled(placement.size, 0),
  }

  for _ in 0..adversary.rng.below(1500) {
    adversary.meddle(edit cluster)
    adversary.expect_rows_intact(cluster)
    adversary.expect_room_kept(cluster)
  }

  for _ in 0..30 { adversary.relent(edit cluster) }
  expect cluster.is_settled()
  model.expect_serial_outcome(sample, cluster, placement)
}

test "whatever is replayed, lost or restarted, rows stay intact and the outcome is serial" (
  seed: u32,
) {
  var rng = random.new(seed)
  sample = samples.random_workload(edit rng, nodes: 3, rows: 4, transactions: 10)
  placement = List.filled_by(4, _ => Size(rng.below(3)))
  attack(rng, sample, placement, pace: 1, extra_room: none)
}

test "whatever is replayed, lost or restarted, the moves finish within the least room" (seed: u32) {
  var rng = random.new(seed)
  roomy = samples.random_workload(edit rng, nodes: 4, rows: 8, transactions: 10)
  sample = samples.crowded(edit rng, roomy)
  placement = samples.random_placement(edit rng, sample)
  extra_room = if plain_jams.jammed_rows(sample, placement).is_empty() { 0 } else { 1 }
  attack(rng, sample, placement, each(1, 50), extra_room)
}
