#!/bin/sh
# Checks that a plan leaves at most a quarter more crossings than keeping each tenant whole does,
# when tenants have smaller groups inside them.
set -eu

failed=0

# Takes the crossings that whole tenants leave, and a description of the workload.
check() {
  "$PROGRAM" plan workload > report
  planned=$(awk 'NR == 1 { print $4 }' report)
  [ $((4 * planned)) -le $((5 * $1)) ] || {
    echo "$planned crossings, but $1 with whole tenants: $2"
    failed=1
  }
}

# Of the transactions, 75% stay within a group of ten rows, and 20% more within its tenant of 100.
for capacity in 800 840 960; do
  awk -v x=1 -v capacity=$capacity '
    function below(count) { x = x * 16807 % 2147483647; return x % count }
    BEGIN {
      for (node = 0; node < 8; node++) print "node n" node, capacity
      for (row = 0; row < 6400; row++) print "row r" row, "n" row % 8, 0
      for (txn = 0; txn < 50000; txn++) {
        row = below(6400)
        kind = below(20)
        span = kind == 0 ? 6400 : kind < 5 ? 100 : 10
        print "txn read r" row "; read r" row - row % span + below(span)
      }
    }' > workload
  check 2157 "groups of ten, nodes of $capacity"
done

exit $failed
