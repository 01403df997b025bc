#!/bin/sh
# Checks that a plan leaves at most a quarter more crossings than keeping each tenant whole does,
# when tenants have smaller groups inside them.
set -eu

failed=0

# Takes the crossings that whole tenants leave, and a description of the workload.
check() {
  "$PROGRAM" plan workload > report
  planned=$(awk 'NR == 1 { print $4 }' report)
  [ $((4 * planned)) -le $((5 * $1)) ] || {
    echo "$planned crossings, but $1 with whole tenants: $2"
    failed=1
  }
}

# Of the transactions, 75% stay within a group of ten rows, and 20% more within its tenant of 100.
for capacity in 800 840 960; do
  awk -v x=1 -v capacity=$capacity '
    function below(count) { x = x * 16807 % 2147483647; return x % count }
    BEGIN {
      for (node = 0; node < 8; node++) print "node n" node, capacity
      for (row = 0; row < 6400; row++) print "row r" row, "n" row % 8, 0
      for (txn = 0; txn < 50000; txn++) {
        row = below(6400)
        kind = below(20)
        span = kind == 0 ? 6400 : kind < 5 ? 100 : 10
        print "txn read r" row "; read r" row - row % span + below(span)
      }
    }' > workload
  check 2157 "groups of ten, nodes of $capacity"
done

# Writes a workload of 64 tenants of 100 rows, with shuffled names and order, and prints the
# crossings that filling each node in turn with whole tenants would leave. One transaction in twenty
# goes anywhere. The others follow the pattern: a chain, a tree, or the sizes of groups within
# groups, of which each transaction picks one. `spare` is the capacity of a node that starts empty.
generate() {
  awk -v x=$seed -v pattern="$1" -v capacity=$2 -v spare=$3 '
    function below(count) { x = x * 16807 % 2147483647; return x % count }
    function shuffle(items,   at, other) {
      for (at = 0; at < 6400; at++) {
        other = below(at + 1)
        items[at] = items[other]; items[other] = at
      }
    }

    function partner(row,   at, span) {
      at = row % 100
      if (below(20) == 0) return below(6400)
      if (pattern == "chain") return at ? row - 1 : row + 1
      if (pattern == "tree") return row - at + int(at / 3)
      span = spans[1 + below(span_count)]
      return row - row % span + below(span)
    }

    function node_of(row) {
      return row < spare ? -1 : int(int((row - spare) / 100) / int(capacity / 100))
    }

    BEGIN {
      span_count = split(pattern, spans, " ")
      shuffle(declared)
      shuffle(name)
      for (node = 0; node < 8; node++) print "node n" node, capacity > "workload"
      print "node new", spare > "workload"
      for (at = 0; at < 6400; at++) print "row r" name[declared[at]], "n" at % 8, 0 > "workload"
      for (txn = 0; txn < 50000; txn++) {
        row = below(6400)
        other = partner(row)
        print "txn read r" name[row] "; read r" name[other] > "workload"
        crossings += node_of(row) != node_of(other)
      }

      print crossings
    }'
}

seed=0
for pattern in "10 10 10 10 100" "5 5 5 100" "25 25 25 25 100" "5 5 5 5 20 20 100" chain tree; do
  for nodes in "800 0" "840 0" "960 0" "800 3200" "800 6000"; do
    seed=$((seed + 1))
    check "$(generate "$pattern" $nodes)" "pattern $pattern, nodes and spare $nodes, seed $seed"
  done
done

exit $failed
