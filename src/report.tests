test "the cost of moving adds up the waits, and leaves out those that took no time" {
  var meter = Meter()
  for transaction in 1..=3 { meter.record(:needs(0, transaction), 1) }
  meter.record(:missed(0, 1), 3)
  meter.record(:missed(0, 2), 8)
  meter.record(:missed(0, 3), 10)
  meter.record(:installed(0, :pull, 0, 3), 10)
  for transaction in 1..=3 { meter.record(:needs(none, transaction), 11) }
  meter.record(:installed(1, :background, 1, 1), 11)
  meter.record(:installed(2, :background, 1, 2), 21)
  for _ in 0..4 { meter.record(:ignored_copy, 30) }

  expect moving_text(workload.parse("node east 1\nnode west 2"), meter, none) == """
    Delay caused by moving: 9 ms in all, over 2 transactions, at most 7 ms
    Rows moved: 1 pulled early, 2 in the background, the last at 21 ms
    Late copies ignored: 4
    Extra room used while moving: 2 rows on east

    """
}

test "with a limit, the report counts each row that had a pull put off, once" {
  var meter = Meter()
  for row in [0, 1, 0] { meter.record(:put_off(row), 5) }
  for row in 0..2 { meter.record(:installed(row, :background, 0, 2), 12) }

  expect moving_text(workload.parse("node east 1"), meter, extra_room: 1) == """
    Delay caused by moving: none
    Rows moved: 0 pulled early, 2 in the background, the last at 12 ms
    Late copies ignored: 0
    Pulls put off for lack of room: 2
    Extra room used while moving: 1 row on east

    """
}
