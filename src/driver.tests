// Twelve transactions on one row, which starts on node 0.
fn one_row() -> Workload {
  workload.parse("node east 1\nnode west 1\nrow ann east 0\n" + "txn add ann 1\n".repeat(12))
}

fn submissions(out: Outbox) -> List<Submission> {
  out.envelopes.filter_map(envelope => if envelope is :to_node(_, :submit(sent)) {
    sent
  } else {
    none
  })
}

fn Driver.on_timer(edit self) -> List<Submission> {
  var out = Outbox {}
  @tick(0, edit out)
  submissions(out)
}

fn Driver.on_reply(edit self, reply: Reply) -> List<Submission> {
  var out = Outbox {}
  @receive(reply, 0, edit out)
  submissions(out)
}

test "each client has one transaction at a time, taken in the workload's order" {
  sample = one_row()
  clients = each(1..12)
  var driver = Driver(sample, [], clients)
  expect driver.on_timer().map(sent => sent.id) == List.filled_by(clients, id => id)
  expect driver.on_reply(:decided(0)).map(sent => Int(sent.id)) == [clients]
  expect driver.on_reply(:decided(0)).is_empty()
}

test "clients only look for a row at its destination once every node has the plan" {
  sample = one_row()
  var driver = Driver(sample, [Move { row: 0, from: 0, to: 1 }], clients: 1)
  _ = driver.on_timer()
  first = each(0, 1)
  for _ in 0..2 { _ = driver.on_reply(:adopted(first)) }
  expect driver.on_reply(:decided(0))[0].route == [0]

  _ = driver.on_reply(:adopted(1 - first))
  expect driver.on_reply(:decided(1))[0].route == [1]
}
