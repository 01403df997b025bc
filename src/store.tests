const first = Locker { transaction: 1, coordinator: 0 }
const second = Locker { transaction: 2, coordinator: 0 }

fn store_with_row() -> Store {
  var store = Store()
  store.load(0, 10)
  store
}

test "only the holder of a lock can write the row or free it" {
  var store = store_with_row()
  expect store.lock(0, first) and store.lock(0, first) and not store.lock(0, second)

  store.release(0, second.transaction, 99, 5)
  expect store.rows[0] == Row { value: 10, holder: first }

  store.release(0, first.transaction, 11, 5)
  expect store.rows[0] == Row { value: 11, stamp: 5 } and store.locked.is_empty()
}

test "a transaction that's replayed late doesn't undo a newer one" {
  var store = store_with_row()
  for (locker, value, stamp) in [(first, 11, 5), (second, 12, 6), (first, 11, 5)] {
    expect store.lock(0, locker)
    store.release(0, locker.transaction, value, stamp)
  }

  expect store.rows[0] == Row { value: 12, stamp: 6 }
}
