import ./messages { Envelope }
import ./transaction { Transaction }

const locker = Locker { transaction: 7, coordinator: 0 }

// Transaction 7 transfers 4 from row 1, on node 2, to row 0, on node 1.
fn Coordinator.after_submit(edit self) -> List<Envelope> {
  var out = Outbox {}
  @submit(
    Submission { id: 7, transaction: Transaction([:transfer(1, 0, 4)]), route: [1, 2] },
    edit out,
  )
  out.envelopes
}

fn Coordinator.after_grant(edit self, row: RowId, value: Int) -> List<Envelope> {
  var out = Outbox {}
  @granted(Grant { transaction: 7, row, owner: row + 1, value, stamp: 30 }, 5, edit out)
  out.envelopes
}

fn release_of(row: RowId, value: Int) -> Envelope {
  :to_node(row + 1, :release(Release { transaction: 7, row, value, stamp: 31 }))
}

test "locks rows in order, and then writes them with a later stamp" {
  var coordinator = Coordinator(0)
  expect coordinator.after_submit() == [:to_node(1, :lock(0, locker))]
  expect coordinator.after_grant(0, 0) == [:to_node(2, :lock(1, locker))]
  expect coordinator.after_grant(0, 0).is_empty() and coordinator.after_submit().is_empty()
  expect coordinator.after_grant(1, 10)
    == [release_of(0, 4), release_of(1, 6), :to_driver(:decided(7))]
}

test "an abort frees the rows with the values that they had" {
  var coordinator = Coordinator(0)
  _ = coordinator.after_submit()
  _ = coordinator.after_grant(0, 0)
  expect coordinator.after_grant(1, 3)
    == [release_of(0, 0), release_of(1, 3), :to_driver(:decided(7))]
  expect coordinator.log[7].abort == :insufficient
}

test "a restart forgets a running transaction, but not a decided one" {
  var coordinator = Coordinator(0)
  _ = coordinator.after_submit()
  _ = coordinator.after_grant(0, 0)
  coordinator.restart()
  expect coordinator.after_grant(1, 10).is_empty()
  expect coordinator.after_submit() == [:to_node(1, :lock(0, locker))]
  expect coordinator.after_grant(1, 10).is_empty()
  expect coordinator.after_grant(0, 0).size == 3

  coordinator.restart()
  expect coordinator.after_submit() == [:to_driver(:decided(7))]
  expect coordinator.after_grant(1, 999) == [release_of(1, 6)]
}
