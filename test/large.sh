#!/bin/sh
# Runs 200,000 transactions on 16 full nodes, through every kind of fault, and then checks the
# printed report against the workload without any of the program's code.
set -eu

# The rows are used in groups of ten, and each group starts spread over ten nodes.
awk 'BEGIN {
  srand(1)
  for (node = 0; node < 16; node++) print "node n" node, 1000
  for (row = 0; row < 16000; row++) print "row r" row, "n" row % 16, 100
  for (txn = 0; txn < 200000; txn++) {
    group = int(rand() * 1600) * 10
    print "txn transfer r" group + int(rand() * 10), "r" group + int(rand() * 10), int(rand() * 80)
  }
}' > workload

"$PROGRAM" run workload --clients 32 --loss 10 --repeats 10 --lag 10 --restarts 500 --history > report

awk '
  function check(holds, what) { if (!holds) { print "wrong: " what; failed = 1; exit 1 } }
  function crossings(node_of,   txn, count) {
    for (txn = 1; txn <= txns; txn++) count += node_of[from[txn]] != node_of[to[txn]]
    return count + 0
  }

  FILENAME == "workload" && $1 == "row" { start[$2] = $3; value[$2] = $4 }
  FILENAME == "workload" && $1 == "txn" { txns++; from[txns] = $3; to[txns] = $4; amount[txns] = $5 }
  FILENAME == "workload" { next }

  $1 == "Crossings:" { before = $2; after = $4 }
  $1 == "Rows" && $2 == "moved:" { pulled = $3; background = $6 }
  $1 == "Late" { ignored = $4 }
  $1 == "txn" {
    check(!seen[$2]++, "txn " $2 " is recorded twice")
    recorded++
    commits = value[from[$2]] >= amount[$2]
    check(commits == ($3 == "committed:"), "the outcome of txn " $2)
    if (commits) { value[from[$2]] -= amount[$2]; value[to[$2]] += amount[$2] }
  }
  $2 == "on" {
    split($1, final, "=")
    check(final[2] == value[final[1]], "the value of " final[1])
    check(++load[$3] <= 1000, "the load of " $3)
    end[final[1]] = $3
    rows++
  }

  END {
    if (failed) exit 1
    check(recorded == 200000 && rows == 16000, "the number of transactions or rows")
    check(before == crossings(start) && after == crossings(end), "the crossings")
    check(after * 100 < before, "the planner left over 1% of the crossings")
    check(pulled > 0 && background > 0 && ignored > 0, "no pull raced a background move")
  }
' workload report
