import ./driver { Driver }
import ./messages { Envelope, Grant, Release }
import ./samples
import ./store { Assignment, Locker, TransactionId }
import ./workload { NodeId }

const east = 0
const west = 1

// Row 0 is on east, with the value 10.
fn two_nodes() -> List<Node> {
  start_all(workload.parse("node east 1\nnode west 1\nrow ann east 10"), pace: 1)
}

fn Node.answer(edit self, message: Message) -> List<Envelope> {
  var out = Outbox {}
  @receive(message, 0, edit out)
  out.envelopes
}

fn Node.on_timer(edit self) -> List<Envelope> {
  var out = Outbox {}
  @tick(edit out)
  out.envelopes
}

// West coordinates every transaction in these tests.
fn lock_for(transaction: TransactionId) -> Message {
  :lock(0, Locker { transaction, coordinator: west })
}

fn release_by(transaction: TransactionId, value: Int, stamp: Stamp) -> Message {
  :release(Release { transaction, row: 0, value, stamp })
}

fn grant_to(transaction: TransactionId, owner: NodeId, value: Int, stamp: Stamp) -> Envelope {
  :to_node(west, :grant(Grant { transaction, row: 0, owner, value, stamp }))
}

test "a freed lock goes to the oldest waiting transaction, once" {
  var nodes = two_nodes()
  expect nodes[east].answer(lock_for(5)) == [grant_to(5, east, 10, 0)]
  for waiter in [9, 7, 7] { expect nodes[east].answer(lock_for(waiter)).is_empty() }

  expect nodes[east].answer(release_by(5, 11, 1)) == [grant_to(7, east, 11, 1)]
  expect nodes[east].answer(release_by(5, 11, 1)).is_empty()
  expect nodes[east].answer(release_by(7, 12, 2)) == [grant_to(9, east, 12, 2)]
  expect nodes[east].answer(release_by(9, 13, 3)).is_empty()
}

test "a restart keeps the locks and forgets who was waiting" {
  var nodes = two_nodes()
  _ = nodes[east].answer(lock_for(5))
  _ = nodes[east].answer(lock_for(7))
  nodes[east].restart()
  expect nodes[east].on_timer() == [grant_to(5, east, 10, 0)]
  expect nodes[east].answer(release_by(5, 11, 1)).is_empty()
  expect nodes[east].on_timer().is_empty()
}

const leaving: Message = :adopt(Assignment { destinations: Map.of_pairs([(0, west)]) })
const arriving: Message = :adopt(Assignment { sources: Map.of_pairs([(0, east)]) })
const pull: Envelope = :to_node(east, :pull(0))
const stored: Envelope = :to_node(east, :stored(0))

// The plan moves row 0 from east to west.
fn two_nodes_with_plan() -> List<Node> {
  var nodes = two_nodes()
  _ = nodes[east].answer(leaving)
  _ = nodes[west].answer(arriving)
  nodes
}

fn only_message(envelopes: [Envelope]) -> Message {
  [:to_node(_, message)] = envelopes else panic("expected one message")
  message
}

test "a background copy that's overtaken by a pull isn't installed, even after a restart" {
  var nodes = two_nodes_with_plan()
  slow_copy = only_message(nodes[east].on_timer())
  expect nodes[west].answer(lock_for(5)) == [pull]

  pulled_copy = only_message(nodes[east].answer(:pull(0)))
  expect nodes[west].answer(pulled_copy) == [grant_to(5, west, 10, 0), stored]
  _ = nodes[west].answer(release_by(5, 11, 1))

  nodes[west].restart()
  _ = nodes[west].answer(arriving)
  expect nodes[west].answer(slow_copy) == [stored]
  expect nodes[west].answer(lock_for(6)) == [grant_to(6, west, 11, 1)]
}

test "a pull and a row are each sent again until they're answered" {
  var nodes = two_nodes_with_plan()
  _ = nodes[west].answer(lock_for(5))
  expect nodes[west].on_timer() == [pull]

  _ = nodes[east].answer(:pull(0))
  nodes[east].restart()
  expect only_message(nodes[east].on_timer()) is :ship(_)

  _ = nodes[east].answer(:stored(0))
  expect nodes[east].on_timer().is_empty() and nodes[east].answer(:pull(0)).is_empty()
}

test "a copy says whether it answers a pull, whichever way the row first left" {
  var nodes = two_nodes_with_plan()
  if each(false, true) { _ = nodes[east].on_timer() }
  expect only_message(nodes[east].answer(:pull(0))) is :ship(pulled) and pulled.cause == :pull
  expect only_message(nodes[east].on_timer()) is :ship(resent) and resent.cause == :background
}

test "a locked row moves with its lock, and requests follow it" {
  var nodes = two_nodes_with_plan()
  _ = nodes[east].answer(lock_for(5))
  _ = nodes[east].answer(lock_for(6))
  sent = nodes[east].answer(:pull(0))
  expect sent[1..] == [:to_node(west, lock_for(6))]
  expect nodes[east].answer(lock_for(7)) == [:to_node(west, lock_for(7))]
  expect nodes[east].answer(release_by(5, 11, 1)).is_empty()
  expect nodes[west].answer(only_message(sent[..1])) == [grant_to(5, west, 10, 0), stored]
}

test "a node that doesn't have the plan neither gives up a row nor acknowledges one" {
  var nodes = two_nodes()
  expect nodes[east].answer(:pull(0)).is_empty()

  _ = nodes[east].answer(leaving)
  shipment = only_message(nodes[east].on_timer())
  expect nodes[west].answer(shipment).is_empty()
}

// The nodes have no extra room, and have been handed the plan that leads to `ending`.
fn limited_nodes(text: Str, ending: List<NodeId>) -> List<Node> {
  sample = workload.parse(text)
  var nodes = start_all(sample, pace: 1, extra_room: 0), out = Outbox {}
  var clients = Driver(sample, samples.moves_to(sample, ending), clients: 1, extra_room: 0)
  clients.tick(0, edit out)
  for envelope in out.envelopes {
    if envelope is :to_node(to, message) { _ = nodes[to].answer(message) }
  }

  nodes
}

// West is full until row 1 has gone to east.
test "a pull is put off until there's room, and meanwhile the row is used where it is" {
  var nodes =
    limited_nodes("node east 2\nnode west 1\nrow ann east 10\nrow bo west 0", [west, east])
  var out = Outbox {}
  nodes[west].receive(lock_for(5), 0, edit out)
  expect out == Outbox { envelopes: [:to_node(east, lock_for(5))], notes: [:put_off(0)] }
  expect nodes[east].answer(lock_for(5)) == [grant_to(5, east, 10, 0)]
  expect nodes[west].on_timer().is_empty()

  expect only_message(nodes[west].answer(:invite(1))) is :ship(_)
  expect nodes[west].answer(lock_for(6)) == [:to_node(east, lock_for(6))]

  _ = nodes[west].answer(:stored(1))
  expect nodes[west].answer(lock_for(6)) == [pull]
}

const three_on_east = "node east 3\nnode west 3\nrow ann east 10\nrow bo east 0\nrow cy east 0"

test "an invitation is repeated, even after a restart, and leaves the other places for pulls" {
  var nodes = limited_nodes(three_on_east, [west, west, west])
  expect nodes[east].on_timer().is_empty()
  for _ in 0..2 {
    expect nodes[west].on_timer() == [:to_node(east, :invite(0))]
    nodes[west].restart()
  }

  for row in [0, 2] {
    request: Message = :lock(row, Locker { transaction: 5, coordinator: west })
    expect nodes[west].answer(request) == [:to_node(east, :pull(row))]
  }
}

test "invited rows leave no faster than the pace, against which a pulled row counts too" {
  var nodes = limited_nodes(three_on_east, [west, west, west])
  _ = nodes[east].on_timer()
  expect only_message(nodes[east].answer(:invite(0))) is :ship(sent) and sent.cause == :background
  _ = nodes[east].answer(:stored(0))
  if each(false, true) { nodes[east].restart() }
  expect nodes[east].answer(:invite(1)).is_empty()

  expect only_message(nodes[east].answer(:pull(2))) is :ship(_)
  _ = nodes[east].on_timer()
  expect nodes[east].answer(:invite(1)).is_empty()

  _ = nodes[east].answer(:stored(2))
  expect only_message(nodes[east].answer(:invite(1))) is :ship(_)
}
