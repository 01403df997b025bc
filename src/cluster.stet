// The nodes and the driver together. Whoever holds this chooses what happens to them, and when.
import ./driver { ClientCount, Driver }
import ./messages { Address, Envelope, Outbox }
import ./node { Node }
import ./owner { Pace }
import ./plan { Move }
import ./workload { NodeId, Workload }

pub type Cluster { pub readonly nodes: List<Node>, pub readonly driver: Driver }
  claim every method { @follows(old self) }

// No node is added, dropped or replaced.
pub spec fn Cluster.follows(self, earlier: Cluster) -> Bool {
  @nodes.size == earlier.nodes.size and every id, each in @nodes { each.follows(earlier.nodes[id]) }
}

pub fn Cluster.new(workload: Workload, moves: [Move], clients: ClientCount, pace: Pace) -> Cluster {
  Cluster { nodes: node.start_all(workload, pace), driver: Driver(workload, moves, clients) }
}

pub fn Cluster.deliver(edit self, take envelope: Envelope, now: Int) -> Outbox {
  var out = Outbox {}
  match take envelope {
    :to_node(to, message) => @nodes[to].receive(message, now, edit out)
    :to_driver(reply) => @driver.receive(reply, now, edit out)
  }

  out
}

pub fn Cluster.tick(edit self, address: Address, now: Int) -> Outbox {
  var out = Outbox {}
  match address {
    :node(id) => @nodes[id].tick(edit out)
    :driver => @driver.tick(now, edit out)
  }

  out
}

pub fn Cluster.restart(edit self, id: NodeId) { @nodes[id].restart() }

// Every transaction is decided, its values are in its rows, and every move is complete.
pub fn Cluster.is_settled(self) -> Bool {
  @driver.is_done() and @nodes.all(each => each.owner.is_settled())
}
