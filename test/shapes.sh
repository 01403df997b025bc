#!/bin/sh
# Checks that no shape of workload makes planning slow. Each of these takes a few seconds at most,
# and would take minutes if the work grew with the square of its size. Any arguments are
# passed to `plan`.
set -eu

options=$*
rows=90000
failed=0

plan_in_time() {
  timeout 30 "$PROGRAM" plan workload $options > report || { echo "no answer in 30 s: $1"; failed=1; }
}

# Each transaction has `width` rows. `choice` says how those after its first are picked.
generate() {
  awk -v rows=$rows -v choice="$1" -v width="$2" -v nodes="$3" -v spare="$4" '
    function other(at) {
      if (choice == "hub") return at == 1 ? 0 : first + at - 1
      return choice == "skewed" ? int(rows ^ rand()) - 1 : int(rows * rand())
    }

    BEGIN {
      srand(1)
      for (node = 0; node < nodes; node++) print "node n" node, rows / nodes + spare
      for (row = 0; row < rows; row++) print "row r" row, "n" row % nodes, 0
      for (first = 0; first < rows; first += width - 1) {
        printf "txn read r%d", first
        for (at = 1; at < width; at++) printf "; read r%d", other(at)
        print ""
      }
    }' > workload
}

for choice in even skewed hub; do
  for width in 2 11 30001; do
    for nodes in 10 900; do
      for spare in 0 10; do
        generate $choice $width $nodes $spare
        plan_in_time "$choice choice, $width rows wide, $nodes nodes, $spare spare"
      done
    done
  done
done

# A chain in which each row only gains by moving once the row after it has moved.
awk -v rows=$rows 'BEGIN {
  print "node east", rows
  print "node west", 2 * rows + 1
  print "row hub west 0"
  for (row = 0; row < rows; row++) {
    print "row r" row, "east 0"
    print "row anchor" row, "west 0"
    print "txn transfer r" row, "hub 0"
    for (times = 0; times < 2; times++) {
      print "txn transfer anchor" row, "hub 0"
      print "txn transfer r" row, (row > 0 ? "r" row - 1 : "r0"), 0
    }
  }

  for (times = 0; times < 2; times++) print "txn transfer r" rows - 1, "hub 0"
}' > workload
plan_in_time "a chain"

exit $failed
