// The rules that one node keeps as rows and locks change hands. Only claims use this module.
import ./messages { Envelope, Message, Outbox }
import ./owner { Owner }
import ./store { Row, Store }

// How a store may change when its node gets this message, or on a timer if there's none.
pub spec fn is_step(before: Store, after: Store, message: Message?) -> Bool {
  after.follows(before)
    and locks_are_respected(before, after, message)
    and rows_leave_intact(before, after)
    and rows_arrive_intact(before, after, message)
    and copies_are_kept(before, after, message)
    and plan_is_given(before, after, message)
}

// Only a release by the transaction that has a row's lock frees it or writes the row.
spec fn locks_are_respected(before: Store, after: Store, message: Message?) -> Bool {
  every id, was in before.rows {
    if after.rows.get(id) is some(row) {
      is_released = message is some(:release(sent))
        and sent.row == id
        and was.holder?.transaction == sent.transaction
      is_released or is_kept(was, row)
    }
  }
}

// The row is as it was, except that it may have been locked if it was free.
spec fn is_kept(was: Row, row: Row) -> Bool {
  row.value == was.value
    and row.stamp == was.stamp
    and (was.holder is none or row.holder == was.holder)
}

// A row that leaves is kept as a copy, and no copy comes from anywhere else.
spec fn rows_leave_intact(before: Store, after: Store) -> Bool {
  (every id, row in before.rows { after.rows.has(id) or after.in_transit.get(id) == row })
    and every id, row in after.in_transit {
      before.in_transit.get(id) == row or before.rows.has(id)
    }
}

// A row only appears if it was shipped here, and it comes with its value, stamp and lock.
spec fn rows_arrive_intact(before: Store, after: Store, message: Message?) -> Bool {
  every id, row in after.rows {
    before.rows.has(id)
      or (message is some(:ship(sent)) and sent.id == id and is_kept(sent.row, row))
  }
}

// A copy is kept until it's acknowledged.
spec fn copies_are_kept(before: Store, after: Store, message: Message?) -> Bool {
  every id, row in before.in_transit {
    after.in_transit.get(id) == row or (message is some(:stored(stored)) and stored == id)
  }
}

spec fn plan_is_given(before: Store, after: Store, message: Message?) -> Bool {
  every id, to in after.destinations {
    before.destinations.get(id) == to
      or (message is some(:adopt(given)) and given.destinations.get(id) == to)
  }
}

// A node only ships a copy that it has given up, to where its plan says. It only acknowledges a row
// that it was just sent, and has.
pub spec fn may_send(sender: Owner, envelope: Envelope, received: Message?) -> Bool {
  match envelope {
    :to_node(to, :ship(shipment)) => shipment.source == sender.node
      and sender.store.in_transit.get(shipment.id) == shipment.row
      and sender.store.destinations.get(shipment.id) == to
    :to_node(_, :stored(id)) =>
      received is some(:ship(shipment)) and shipment.id == id and sender.store.rows.has(id)
    :to_node(_, :adopt(_)) => false
    else => true
  }
}

// One step of a node, or a part of one, keeps all these rules. `out` is what the step has sent.
pub spec fn keeps_rules(
  before: Owner,
  after: Owner,
  received: Message?,
  out_before: Outbox,
  out: Outbox,
) -> Bool {
  after.node == before.node
    and is_step(before.store, after.store, received)
    and (not may_send_all(before, out_before, received) or may_send_all(after, out, received))
}

pub spec fn may_send_all(sender: Owner, out: Outbox, received: Message?) -> Bool {
  every envelope in out.envelopes { may_send(sender, envelope, received) }
}
