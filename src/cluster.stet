// The nodes and the driver together. Whoever holds this chooses what happens to them, and when.
import ./custody
import ./driver { ClientCount, Driver }
import ./messages { Address, Envelope, Outbox }
import ./node { Node }
import ./owner { Pace }
import ./plan { Move }
import ./room { ExtraRoom }
import ./workload { NodeId, Workload }

pub type Cluster { pub readonly nodes: List<Node>, pub readonly driver: Driver }
  claim every method { @follows(old self) }

  // No row is ever lost or usable on two nodes, and no write is undone.
  claim custody.is_sound(@nodes, @driver.homes())
  claim every method { custody.keeps_writes(old @nodes, @nodes, @driver.homes()) }

  // What has been sent can be delivered at any later time.
  claim every method {
    every sent: Envelope { not (old self).can_take(sent) or @can_take(sent) }
  }

// This holds for every message that the cluster has sent, and only rules out made-up ones.
pub spec fn Cluster.can_take(self, envelope: Envelope) -> Bool {
  custody.is_true(envelope, @nodes, @driver.homes())
}

pub spec fn Cluster.can_take_all(self, out: Outbox) -> Bool {
  every envelope in out.envelopes { @can_take(envelope) }
}

// No node is added, dropped or replaced.
pub spec fn Cluster.follows(self, earlier: Cluster) -> Bool {
  @nodes.size == earlier.nodes.size and every id, each in @nodes { each.follows(earlier.nodes[id]) }
}

// Nodes that start with their limits are within them after any number of steps.
pub proof fn no_node_goes_over(
  start: Cluster,
  later: Cluster,
  capacities: [Size],
  extra: ExtraRoom,
) {
  require node.have_limits(start.nodes, capacities, extra), later.follows(start)
  claim every at, each in later.nodes {
    each.owner.store.rows.size + each.owner.store.in_transit.size <= capacities[at] + extra
  }
}

pub fn Cluster.new(
  workload: Workload,
  moves: [Move],
  clients: ClientCount,
  pace: Pace,
  extra_room: ExtraRoom? = none,
) -> Cluster {
  Cluster {
    nodes: node.start_all(workload, pace, extra_room),
    driver: Driver(workload, moves, clients, extra_room),
  }
}

pub fn Cluster.deliver(edit self, take envelope: Envelope, now: Int) -> Outbox {
  proved require @can_take(envelope)
  claim @can_take_all(result)

  var out = Outbox {}
  match take envelope {
    :to_node(to, message) => {
      spec received = message
      @nodes[to].receive(message, now, edit out)
      proof custody.one_step(old @nodes, @nodes, @driver.homes(), to, received)
    }
    :to_driver(reply) => @driver.receive(reply, now, edit out)
  }

  out
}

pub fn Cluster.tick(edit self, address: Address, now: Int) -> Outbox {
  claim @can_take_all(result)

  var out = Outbox {}
  match address {
    :node(id) => {
      @nodes[id].tick(edit out)
      proof custody.one_step(old @nodes, @nodes, @driver.homes(), id, none)
    }
    :driver => @driver.tick(now, edit out)
  }

  out
}

pub fn Cluster.restart(edit self, id: NodeId) {
  @nodes[id].restart()
  proof custody.one_step(old @nodes, @nodes, @driver.homes(), id, none)
}

// Every transaction is decided, its values are in its rows, and every move is complete.
pub fn Cluster.is_settled(self) -> Bool {
  @driver.is_done() and @nodes.all(each => each.owner.is_settled())
}
