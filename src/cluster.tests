// An adversary that's harsher than the simulated network. It can deliver any message that was ever
// sent, at any time and as often as it likes, and the clock that it shows the nodes jumps about.
import random
import ./model
import ./samples

const node_count = 3
const row_count = 4

type Adversary {
  rng: random.Rng,
  ever_sent: List<Envelope> = [],
  undelivered: List<Envelope> = [],
  stamps: List<Int> = List.filled(row_count, 0),  // The latest that each row has had.
}

fn Adversary.collect(edit self, out: Outbox) {
  @ever_sent.extend(out.envelopes)
  @undelivered.extend(out.envelopes)
}

fn Adversary.meddle(edit self, edit cluster: Cluster) {
  now = @rng.below(20)
  match @rng.below(20) {
    0 => cluster.restart(@rng.below(node_count))
    1 => @collect(cluster.tick(:driver, now))
    2 => @collect(cluster.tick(:node(@rng.below(node_count)), now))
    3..=7 => if @rng.choice(@ever_sent) is some(envelope) {
      @collect(cluster.deliver(envelope, now))
    }
    else => if not @undelivered.is_empty() {
      envelope = @undelivered.swap_remove(@rng.below(@undelivered.size))
      if @rng.below(5) > 0 { @collect(cluster.deliver(envelope, now)) }
    }
  }
}

// Ticks every timer once, and then delivers messages until there are no more.
fn Adversary.relent(edit self, edit cluster: Cluster) {
  @collect(cluster.tick(:driver, 0))
  for id in 0..node_count { @collect(cluster.tick(:node(id), 0)) }
  while @undelivered.pop() is some(envelope) {
    @collect(cluster.deliver(envelope, 0))
    @expect_rows_intact(cluster)
  }
}

// Each row can be used on one node, or else it's on its way, and it never goes back in time.
fn Adversary.expect_rows_intact(edit self, cluster: Cluster) {
  for id in 0..row_count {
    usable = cluster.nodes.filter_map(each => each.owner.store.rows.get(id)?.stamp)
    on_the_way = cluster.nodes.filter_map(each => each.owner.store.in_transit.get(id)?.stamp)
    copies = if usable.is_empty() { on_the_way } else { usable }
    expect copies.size == 1 and copies[0] >= @stamps[id]
    @stamps[id] = copies[0]
  }
}

test "whatever is replayed, lost or restarted, rows stay intact and the outcome is serial" (
  seed: u32,
) {
  var rng = random.new(seed)
  sample = samples.random_workload(edit rng, node_count, row_count, transactions: 10)
  placement = List.filled_by(row_count, _ => Size(rng.below(node_count)))
  moves = samples.moves_to(sample, placement)
  var cluster = Cluster(sample, moves, clients: 3, pace: 1), adversary = Adversary { rng }
  for _ in 0..adversary.rng.below(1500) {
    adversary.meddle(edit cluster)
    adversary.expect_rows_intact(cluster)
  }

  for _ in 0..30 { adversary.relent(edit cluster) }
  expect cluster.is_settled()
  model.expect_serial_outcome(sample, cluster, placement)
}
