// What nodes and the driver say to each other. Any message may be lost, repeated or overtaken, so
// each is safe to handle twice, and whoever is waiting for an answer asks again on a timer.
import ./store { Assignment, Locker, Row, Stamp, TransactionId }
import ./transaction { RowId, Transaction }
import ./workload { NodeId }

// The driver stands for everything outside the database, such as its clients.
pub type Address = driver | node(NodeId)

// `route` has the node to ask for each of the transaction's rows.
pub data Submission { id: TransactionId, transaction: Transaction, route: List<NodeId> }
  where route.size == transaction.rows.size

// Says that a transaction has a row's lock, and what the row holds.
pub data Grant { transaction: TransactionId, row: RowId, owner: NodeId, value: Int, stamp: Stamp }

// Says what a decided transaction leaves in a row.
pub data Release { transaction: TransactionId, row: RowId, value: Int, stamp: Stamp }

// Why a row was sent.
pub type Cause = background | pull

pub data Shipment { id: RowId, row: Row, source: NodeId, cause: Cause }

pub type Message =
  | submit(Submission)
  | lock(RowId, Locker)
  | grant(Grant)
  | release(Release)
  | adopt(Assignment)
  | pull(RowId)    // A transaction is waiting for this row, so send it now.
  | invite(RowId)  // Room is set aside for this row, so send it when the pace allows.
  | ship(Shipment)
  | stored(RowId)  // The row is on its destination's disk.

pub type Reply = decided(TransactionId) | adopted(NodeId)

pub type Envelope = to_node(NodeId, Message) | to_driver(Reply)

pub fn Envelope.address(self) -> Address {
  match self {
    :to_node(node, _) => :node(node)
    :to_driver(_) => :driver
  }
}

// What a node tells the simulation, for its report.
pub type Note =
  | needs(row: RowId?, transaction: TransactionId)  // It's the next to lock, or none once all are.
  | missed(row: RowId, transaction: TransactionId)  // The row has left, or has yet to arrive.
  | installed(row: RowId, cause: Cause, node: NodeId, rows_on_disk: Int)
  | put_off(row: RowId)  // It wasn't pulled, for lack of room.
  | ignored_copy         // A row came again after it was installed.

// What one step of a node sends. It leaves only after the step's changes are on disk.
pub data Outbox { envelopes: List<Envelope> = [], notes: List<Note> = [] }

pub fn Outbox.send(edit self, to: NodeId, take message: Message) {
  @envelopes.push(:to_node(to, message))
}

pub fn Outbox.reply(edit self, reply: Reply) { @envelopes.push(:to_driver(reply)) }

pub fn Outbox.note(edit self, note: Note) { @notes.push(note) }
