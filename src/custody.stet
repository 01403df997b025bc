// Why nodes that each keep the rules in handover.stet never lose a row, use it in two places or
// undo a write to it. Only claims use this module. `homes` has the node that each row started on.
import ./handover
import ./messages { Envelope, Message }
import ./node { Node }
import ./store { Row, Store }
import ./transaction { RowId }
import ./workload { NodeId }

// Every row is at home, on its way from there, or on the node that it was sent to.
pub spec fn is_sound(nodes: [Node], homes: [NodeId]) -> Bool {
  (every at, each in nodes {
    each.owner.node == at
      and are_from(each.owner.store.destinations, at, homes)
      and every id, _ in each.owner.store.rows { holder(nodes, homes, id) == each.owner.node }
  }) and every id: RowId { id >= homes.size or latest(nodes, homes, id) is not none }
}

// These moves take rows that started on this node to other nodes.
pub spec fn are_from(destinations: Map<RowId, NodeId>, from: Int, homes: [NodeId]) -> Bool {
  every id, to in destinations { id < homes.size and homes[id] == from and to != from }
}

spec fn home_store(nodes: [Node], homes: [NodeId], id: RowId) -> Store? {
  if id < homes.size and homes[id] < nodes.size { nodes[homes[id]].owner.store } else { none }
}

// The one node that may use the row: its home until it leaves, and then its destination.
spec fn holder(nodes: [Node], homes: [NodeId], id: RowId) -> NodeId? {
  home = home_store(nodes, homes, id) else return none
  if home.rows.has(id) { homes[id] } else { home.destinations.get(id) }
}

// The row as its destination has it.
spec fn arrived(nodes: [Node], homes: [NodeId], id: RowId) -> Row? {
  home = home_store(nodes, homes, id) else return none
  to = home.destinations.get(id) else return none
  if to < nodes.size { nodes[to].owner.store.rows.get(id) } else { none }
}

// The row where it can be used, or else the copy that's on its way.
pub spec fn latest(nodes: [Node], homes: [NodeId], id: RowId) -> Row? {
  home = home_store(nodes, homes, id) else return none
  home.rows.get(id) else arrived(nodes, homes, id) else home.in_transit.get(id)
}

// What a message says about a move is true. That holds when it's sent and ever after, so it may be
// lost, or be delivered at any time and any number of times.
pub spec fn is_true(envelope: Envelope, nodes: [Node], homes: [NodeId]) -> Bool {
  match envelope {
    :to_node(to, :adopt(assignment)) => are_from(assignment.destinations, to, homes)
    :to_node(to, :ship(sent)) => home_store(nodes, homes, sent.id) is some(home)
      and not home.rows.has(sent.id)
      and home.destinations.get(sent.id) == to
      and (home.in_transit.get(sent.id) == sent.row or arrived(nodes, homes, sent.id) is not none)
    :to_node(_, :stored(id)) => arrived(nodes, homes, id) is not none
    else => true
  }
}

// No row is lost, and no write to one is undone, even by a move.
pub spec fn keeps_writes(before: [Node], after: [Node], homes: [NodeId]) -> Bool {
  every id: RowId {
    if latest(before, homes, id) is some(was) {
      latest(after, homes, id) is some(now) and now.is_as_new_as(was)
    }
  }
}

pub proof fn no_row_is_on_two_nodes(
  nodes: [Node],
  homes: [NodeId],
  id: RowId,
  a: NodeId,
  b: NodeId,
) {
  require is_sound(nodes, homes), a < b < nodes.size
  claim not (nodes[a].owner.store.rows.has(id) and nodes[b].owner.store.rows.has(id))
}

// The node `at` takes one step, on a true message or a timer.
pub proof fn one_step(
  before: [Node],
  after: [Node],
  homes: [NodeId],
  at: NodeId,
  received: Message?,
) {
  require is_sound(before, homes), at < before.size, after.size == before.size
  require every other, each in after { other == at or identical(each, before[other]) }
  require after[at].owner.node == at,
    handover.is_step(before[at].owner.store, after[at].owner.store, received)
  require if received is some(message) { is_true(:to_node(at, message), before, homes) }
  claim keeps_writes(before, after, homes)
  claim is_sound(after, homes)
  claim every envelope: Envelope {
    if is_true(envelope, before, homes) { is_true(envelope, after, homes) }
  }

  claim every envelope: Envelope {
    if handover.may_send(after[at].owner, envelope, received) { is_true(envelope, after, homes) }
  }
}
