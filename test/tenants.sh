#!/bin/sh
# Checks that a plan leaves at most a quarter more crossings than keeping each tenant whole does.
set -eu

failed=0

# Writes a workload, and prints the crossings that putting whole tenants on each node in turn would
# leave. A transaction uses a tenant's first row and two of its others, but one time in twenty the
# last comes from a random tenant.
generate() {
  awk -v seed=$seed -v nodes=$nodes -v tenants=$tenants -v size=$size -v capacity=$capacity '
    function below(count) { return int(rand() * count) }
    function shuffle(items,   at, other, held) {
      for (at = rows - 1; at > 0; at--) {
        other = below(at + 1)
        held = items[at]; items[at] = items[other]; items[other] = held
      }
    }

    BEGIN {
      srand(seed)
      rows = tenants * size
      for (row = 0; row < rows; row++) start[row] = row % nodes
      shuffle(start)

      for (node = 0; node < nodes; node++) print "node n" node, capacity > "workload"
      for (row = 0; row < rows; row++) print "row r" row, "n" start[row], 0 > "workload"
      for (txn = 0; txn < 50000; txn++) {
        tenant = below(tenants)
        guest = below(20) == 0 ? below(tenants) : tenant
        second = tenant * size + 1 + below(size - 1)
        do { third = guest * size + 1 + below(size - 1) } while (third == second)
        print "txn read r" tenant * size "; read r" second "; read r" third > "workload"
        crossings += int(tenant * nodes / tenants) != int(guest * nodes / tenants)
      }

      print crossings
    }'
}

check() {
  whole=$(generate)
  "$PROGRAM" plan workload > report
  planned=$(awk 'NR == 1 { print $4 }' report)
  [ $((4 * planned)) -le $((5 * whole)) ] || {
    echo "$planned crossings, but $whole with whole tenants: capacity $capacity"
    failed=1
  }
}

seed=1 nodes=8 tenants=64 size=100
for capacity in 800 840 960; do check; done

exit $failed
