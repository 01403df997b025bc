#!/bin/sh
# Checks that a limit on moves buys at least its share of the gain on the 64 tenants, in seconds.
set -eu

failed=0

. "$(dirname "$0")/tenant_workload"

check_share() {
  limit=$1
  shift
  "$PROGRAM" plan workload "$@" > whole
  timeout 30 "$PROGRAM" plan workload --max-moves $limit "$@" > report && awk -v limit=$limit '
    FNR == 1 { saved[FILENAME] = $2 - $4 }
    $3 == "->" { moves[FILENAME]++ }
    END {
      exit moves["report"] > limit || saved["report"] * moves["whole"] < limit * saved["whole"]
    }' whole report || {
    echo "$limit moves were slow, too many or saved too little: nodes of $capacity, seed $seed, $*"
    grep -h '^Crossings\|^Plan' whole report
    failed=1
  }
}

seed=0 nodes=8 tenants=64 size=100
for order in tenant random; do
  for capacity in 960 801; do
    seed=$((seed + 1))
    generate > /dev/null
    check_share 100
    check_share 1000
  done
done
check_share 100 --extra-room 0

exit $failed
