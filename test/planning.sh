#!/bin/sh
# Checks that planning a large workload takes seconds, and that it still finds a good plan.
set -eu

# A few rows are in most of the transactions, as in most real databases.
awk 'function popular() { return "r" int(50000 ^ rand()) - 1 }
BEGIN {
  srand(1)
  for (node = 0; node < 16; node++) print "node n" node, 3126
  for (row = 0; row < 50000; row++) print "row r" row, "n" row % 16, 9
  for (txn = 0; txn < 250000; txn++) print "txn transfer", popular(), popular(), 1
}' > workload

timeout 60 "$PROGRAM" plan workload > report || { echo "popular rows: no plan in 60 s"; exit 1; }
awk 'NR == 1 { exit !($4 * 2 < $2) }' report || { echo "popular rows: $(head -1 report)"; exit 1; }

# Just cutting the whole plan down to 1,000 moves would only save about a tenth of the crossings.
timeout 60 "$PROGRAM" plan workload --max-moves 1000 > report || { echo "limited: too slow"; exit 1; }
awk 'NR == 1 { exit !($4 * 4 < $2 * 3) }' report || { echo "limited: $(head -1 report)"; exit 1; }
