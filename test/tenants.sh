#!/bin/sh
# Checks that a plan leaves at most a quarter more crossings than keeping each tenant whole does,
# and that moving pays while it's under way, even with no extra room.
set -eu

. "$(dirname "$0")/tenant_workload"

# Takes the numbers of nodes, of tenants and of rows in each. Tries each order of declaring the
# rows, on nodes that are full or have 5% or 20% to spare.
check_all() {
  for order in tenant reversed interleaved random; do
    for percent in 100 105 120; do
      seed=$((seed + 1))
      capacity=$(($2 * $3 / $1 * percent / 100))
      generate seed=$seed nodes=$1 tenants=$2 size=$3 capacity=$capacity order=$order
      check_quarter_more plan
    done
  done
}

check_moving() {
  timeout 30 "$PROGRAM" run workload --clients 32 --extra-room 0 "$@" > report && awk '
    $1 == "before" { before = $2 }
    $1 == "moving" { moving = $2 }
    $1 == "Extra" { over = 1 }
    END { exit over || !(moving < before) }' report || complain "moving was slow or went over with $*"
}

seed=0
for draw in 1 2 3; do check_all 8 64 100; done
check_all 4 12 500
check_all 20 400 15

for order in tenant random; do
  for capacity in 840 801; do
    seed=$((seed + 1))
    generate seed=$seed capacity=$capacity order=$order
    for pace in 1 50; do check_moving --pace $pace; done
    check_moving --pace 50 --loss 10 --repeats 10 --lag 10 --restarts 100
  done
done

exit $failed
