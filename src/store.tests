import ./samples
import ./workload { Workload }

const first = Locker { transaction: 1, coordinator: 0 }
const second = Locker { transaction: 2, coordinator: 0 }

fn store_with_row() -> Store { Store(Map.of_pairs([(0, 10)])) }

test "only the holder of a lock can write the row or free it" {
  var store = store_with_row()
  expect store.lock(0, first) and store.lock(0, first) and not store.lock(0, second)

  store.release(0, second.transaction, 99, 5)
  expect store.rows[0] == Row { value: 10, holder: first }

  store.release(0, first.transaction, 11, 5)
  expect store.rows[0] == Row { value: 11, stamp: 5 } and store.locked.is_empty()
}

test "a transaction that's replayed late doesn't undo a newer one" {
  var store = store_with_row()
  for (locker, value, stamp) in [(first, 11, 5), (second, 12, 6), (first, 11, 5)] {
    expect store.lock(0, locker)
    store.release(0, locker.transaction, value, stamp)
  }

  expect store.rows[0] == Row { value: 12, stamp: 6 }
}

const arriving = Assignment { sources: Map.of_pairs([(0, 1)]) }

test "only the first copy of a row is installed, even if the plan comes again" {
  var store = Store(Map())
  expect not store.install(0, Row { value: 10 })

  store.adopt(arriving)
  expect store.install(0, Row { value: 10 }) and store.lock(0, first)
  store.release(0, first.transaction, 11, 5)
  store.adopt(arriving)
  expect not store.install(0, Row { value: 10 })
  expect store.rows[0] == Row { value: 11, stamp: 5 }
}

test "a lock moves with its row, and the source keeps a copy until it's told to forget it" {
  var source = store_with_row(), destination = Store(Map())
  source.adopt(Assignment { destinations: Map.of_pairs([(0, 2)]) })
  destination.adopt(arriving)
  expect source.lock(0, first)

  source.depart(0)
  expect source.rows.is_empty() and source.locked.is_empty()
  expect destination.install(0, source.in_transit[0]) and not destination.lock(0, second)

  source.forget(0)
  expect source.in_transit.is_empty()
}

// The node has row 0 and a free place. It's to send row 0, and get rows 1 and 2.
test "room that's set aside is taken, and so is that of a copy until it's dropped" {
  sample = Workload { capacities: [2, 2], placement: [0, 1, 1] }
  var store = Store(Map.of_pairs([(0, 10)]), Limit { capacity: 2, extra: 0 })
  store.adopt(Assignment {
    sources: Map.of_pairs([(1, 1), (2, 1)]),
    destinations: Map.of_pairs([(0, 1)]),
    intake: intake.for_nodes(sample, samples.moves_to(sample, [1, 0, 0]), extra_room: 0)[0],
  })

  for id in [2, 2, 1] { store.reserve(id) }
  expect store.reserved.keys() == [2] and not store.install(1, Row { value: 11 })
  expect store.install(2, Row { value: 12 })

  store.depart(0)
  expect not store.reserve_next()

  store.forget(0)
  store.reserve(2)  // A late request gets no room for a row that has come.
  expect store.reserve_next() and store.install(1, Row { value: 11 })
  expect store.reserved.is_empty()
}
