#!/bin/sh
# Checks that a few transactions that scan a thousand nodes leave planning quick, and its plan good.
set -eu

failed=0

. "$(dirname "$0")/scan_workload"

# Takes the most crossings that the plan may leave, and then any options.
check() {
  most=$1
  shift
  timeout 40 "$PROGRAM" plan workload "$@" > report &&
    awk -v most=$most 'NR == 1 { exit $4 > most }' report || {
    echo "no plan with at most $most crossings in 40 s: $(head -1 report)"
    failed=1
  }
}

# Each bound is what the planner left when it still visited all of a scan's nodes for each row, and
# took minutes. Visiting only a few mustn't make the plan worse.
generate 1000 50 50 40000
check 1996275
generate 1000 40 5 40000
check 219780 --max-moves 10

exit $failed
