#!/bin/sh
# Checks that a plan leaves at most a quarter more crossings than keeping each tenant whole does,
# when tenants have smaller groups inside them.
set -eu

. "$(dirname "$0")/tenant_workload"

# Of twenty transactions, one goes anywhere, four stay within a tenant, and the rest within ten rows.
mostly_tens="6400 100 100 100 100 10 10 10 10 10 10 10 10 10 10 10 10 10 10 10"
for capacity in 800 840 960; do
  generate dice=lehmer seed=1 names=plain start=dealt capacity=$capacity pattern="$mostly_tens" stray=0
  check_quarter_more plan
done

seed=0
for pattern in "10 10 10 10 100" "5 5 5 100" "25 25 25 25 100" "5 5 5 5 20 20 100" chain tree; do
  for room in "capacity=800 spare=0" "capacity=840 spare=0" "capacity=960 spare=0" \
    "capacity=800 spare=3200" "capacity=800 spare=6000"; do
    seed=$((seed + 1))
    generate dice=lehmer seed=$seed order=random start=dealt whole=packed $room pattern="$pattern"
    check_quarter_more plan
  done
done

exit $failed
