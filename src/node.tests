import ./messages { Envelope, Grant, Release }
import ./store { Locker, TransactionId }
import ./workload { NodeId }

const east = 0
const west = 1

// Row 0 is on east, with the value 10.
fn two_nodes() -> List<Node> {
  start_all(workload.parse("node east 1\nnode west 1\nrow ann east 10"))
}

fn Node.answer(edit self, message: Message) -> List<Envelope> {
  var out = Outbox {}
  @receive(message, 0, edit out)
  out.envelopes
}

fn Node.on_timer(edit self) -> List<Envelope> {
  var out = Outbox {}
  @tick(edit out)
  out.envelopes
}

// West coordinates every transaction in these tests.
fn lock_for(transaction: TransactionId) -> Message {
  :lock(0, Locker { transaction, coordinator: west })
}

fn release_by(transaction: TransactionId, value: Int, stamp: Stamp) -> Message {
  :release(Release { transaction, row: 0, value, stamp })
}

fn grant_to(transaction: TransactionId, owner: NodeId, value: Int, stamp: Stamp) -> Envelope {
  :to_node(west, :grant(Grant { transaction, row: 0, owner, value, stamp }))
}

test "a freed lock goes to the oldest waiting transaction, once" {
  var nodes = two_nodes()
  expect nodes[east].answer(lock_for(5)) == [grant_to(5, east, 10, 0)]
  for waiter in [9, 7, 7] { expect nodes[east].answer(lock_for(waiter)).is_empty() }

  expect nodes[east].answer(release_by(5, 11, 1)) == [grant_to(7, east, 11, 1)]
  expect nodes[east].answer(release_by(5, 11, 1)).is_empty()
  expect nodes[east].answer(release_by(7, 12, 2)) == [grant_to(9, east, 12, 2)]
  expect nodes[east].answer(release_by(9, 13, 3)).is_empty()
}

test "a restart keeps the locks and forgets who was waiting" {
  var nodes = two_nodes()
  _ = nodes[east].answer(lock_for(5))
  _ = nodes[east].answer(lock_for(7))
  nodes[east].restart()
  expect nodes[east].on_timer() == [grant_to(5, east, 10, 0)]
  expect nodes[east].answer(release_by(5, 11, 1)).is_empty()
  expect nodes[east].on_timer().is_empty()
}
