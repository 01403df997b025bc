test "a row goes back if its move gains nothing" {
  sample = workload.parse("""
    node east 2
    node west 3
    row ann east 0
    row bo west 0
    row cy east 0
    txn transfer ann bo 1
    """)
  expect refined(sample, UsageGraph.of(sample), start: [1, 1, 1]) == [1, 1, 0]
}
