#!/bin/sh
# Checks that a limit on moves buys at least its share of the gain on the 64 tenants, in seconds.
set -eu

. "$(dirname "$0")/tenant_workload"

# Takes the limit, and then any other options.
check_share() {
  limit=$1
  shift
  "$PROGRAM" plan workload "$@" > whole
  timeout 30 "$PROGRAM" plan workload --max-moves $limit "$@" > report && awk -v limit=$limit '
    FNR == 1 { saved[FILENAME] = $2 - $4 }
    $3 == "->" { moves[FILENAME]++ }
    END {
      exit moves["report"] > limit || saved["report"] * moves["whole"] < limit * saved["whole"]
    }' whole report || {
    complain "--max-moves $limit $* was slow, moved too many or saved too little"
    echo "With no limit:"
    grep '^Crossings\|^Plan' whole
  }
}

seed=0
for order in tenant random; do
  for capacity in 960 801; do
    seed=$((seed + 1))
    generate seed=$seed capacity=$capacity order=$order
    check_share 100
    check_share 1000
  done
done
check_share 100 --extra-room 0

exit $failed
