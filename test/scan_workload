# Shared by the scripts that plan for scans.

# Takes the number of nodes, their capacity, the number of scans and their width. Writes a workload
# of 40,000 rows that are used in pairs. A scan of nearly all of them starts one row after the last
# scan did, and narrower ones start anywhere.
generate() {
  awk -v nodes=$1 -v capacity=$2 -v scans=$3 -v width=$4 'BEGIN {
    for (node = 0; node < nodes; node++) print "node n" node, capacity
    for (row = 0; row < 40000; row++) print "row r" row, "n" row % nodes, 0
    for (row = 0; row < 40000; row += 2) print "txn read r" row "; read r" row + 1
    for (scan = 0; scan < scans; scan++) {
      first = width == 40000 ? scan : scan * 7919 % (40000 - width)
      printf "txn read r%d", first
      for (row = first + 1; row < first + width && row < 40000; row++) printf "; read r%d", row
      print ""
    }
  }' > workload
}
