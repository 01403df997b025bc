test "the cost of moving adds up the waits, and leaves out those that took no time" {
  var meter = Meter()
  for transaction in 1..=3 { meter.record(:needs(0, transaction), 1) }
  meter.record(:missed(0, 1), 3)
  meter.record(:missed(0, 2), 8)
  meter.record(:missed(0, 3), 10)
  meter.record(:installed(0, :pull, 0, 3), 10)
  for transaction in 1..=3 { meter.record(:needs(none, transaction), 11) }
  meter.record(:installed(1, :background, 1, 1), 11)
  meter.record(:installed(2, :background, 1, 2), 21)
  for _ in 0..4 { meter.record(:ignored_copy, 30) }

  expect moving_text(workload.parse("node east 1\nnode west 2"), meter) == """
    Delay caused by moving: 9 ms in all, over 2 transactions, at most 7 ms
    Rows moved: 1 pulled early, 2 in the background, the last at 21 ms
    Late copies ignored: 4
    Extra room used while moving: 2 rows on east

    """
}
