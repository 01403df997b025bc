#!/bin/sh
# Checks that an empty node lets 64 tenants on 8 full nodes regroup with no extra room.
set -eu

failed=0

# Takes a seed and the empty node's capacity. Writes a workload, and prints the crossings that whole
# tenants on the full nodes would leave.
generate() {
  awk -v x=$1 -v spare=$2 '
    function below(count) { x = x * 16807 % 2147483647; return x % count }
    function node_of(row) { return int(row / 800) }

    BEGIN {
      for (node = 0; node < 8; node++) print "node n" node, 800 > "workload"
      print "node new", spare > "workload"
      for (row = 0; row < 6400; row++) print "row r" row, "n" row % 8, 0 > "workload"
      for (txn = 0; txn < 50000; txn++) {
        first = 100 * below(64)
        guest = below(20) ? first : 100 * below(64)
        second = first + 1 + below(99)
        third = guest + 1 + below(99)
        print "txn read r" first "; read r" second "; read r" third > "workload"
        crossings += node_of(first) != node_of(guest)
      }

      print crossings
    }'
}

complain() {
  echo "$1"
  grep -v ' -> ' report || true
  failed=1
}

# Takes a command and the empty node's capacity. A run only exits with 0 if it finished the plan.
check_whole() {
  whole=$(generate 1 $2)
  timeout 120 "$PROGRAM" $1 workload --extra-room 0 > report &&
    awk -v whole=$whole 'NR == 1 { exit 4 * $4 > 5 * whole }' report ||
    complain "$1 with a new node of $2: whole tenants leave $whole"
}

check_whole run 1
for spare in 10 100 800 2000; do check_whole plan $spare; done

generate 2 50 > /dev/null
for limit in 50 60 80 100 120; do
  "$PROGRAM" plan workload --extra-room 0 --max-moves $limit > report
  awk 'NR == 1 { exit $2 - $4 < 1356 }' report || complain "$limit moves saved under 1,356"
done

exit $failed
