# Shared by the scripts that plan for tenants.

# Writes a workload, and prints the crossings that putting whole tenants on each node in turn would
# leave. A transaction uses a tenant's first row and two of its others, but one time in twenty the
# last comes from a random tenant.
generate() {
  awk -v seed=$seed -v nodes=$nodes -v tenants=$tenants -v size=$size -v capacity=$capacity \
    -v order=$order '
    function below(count) { return int(rand() * count) }
    function shuffle(items,   at, other, held) {
      for (at = rows - 1; at > 0; at--) {
        other = below(at + 1)
        held = items[at]; items[at] = items[other]; items[other] = held
      }
    }

    BEGIN {
      srand(seed)
      rows = tenants * size
      for (row = 0; row < rows; row++) start[row] = row % nodes
      shuffle(start)

      for (at = 0; at < rows; at++) {
        declared[at] = order == "interleaved" ? at % tenants * size + int(at / tenants) : at
        if (order == "reversed") declared[at] = rows - 1 - at
        name[at] = at
      }

      if (order == "random") shuffle(declared)
      shuffle(name)

      for (node = 0; node < nodes; node++) print "node n" node, capacity > "workload"
      for (at = 0; at < rows; at++) print "row r" name[declared[at]], "n" start[at], 0 > "workload"
      for (txn = 0; txn < 50000; txn++) {
        tenant = below(tenants)
        guest = below(20) == 0 ? below(tenants) : tenant
        second = tenant * size + 1 + below(size - 1)
        do { third = guest * size + 1 + below(size - 1) } while (third == second)
        print "txn read r" name[tenant * size] "; read r" name[second] "; read r" name[third] > "workload"
        crossings += int(tenant * nodes / tenants) != int(guest * nodes / tenants)
      }

      print crossings
    }'
}
