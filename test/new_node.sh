#!/bin/sh
# Checks that an empty node lets 64 tenants on 8 full nodes regroup with no extra room.
set -eu

. "$(dirname "$0")/tenant_workload"

unshuffled="dice=lehmer names=plain start=dealt"

# A run only exits with 0 if it finished the plan.
generate $unshuffled seed=1 spare=1
check_quarter_more run --extra-room 0

for spare in 10 100 800 2000; do
  generate $unshuffled seed=1 spare=$spare
  check_quarter_more plan --extra-room 0
done

# Before there were detours, 50 moves saved this many here, while larger limits saved less or gave
# no plan. NOTES.md now asks as much of each limit from 50 up.
saved_by_50=1356
generate $unshuffled seed=2 spare=50
for limit in 50 60 80 100 120; do
  "$PROGRAM" plan workload --extra-room 0 --max-moves $limit > report
  awk -v least=$saved_by_50 'NR == 1 { exit $2 - $4 < least }' report ||
    complain "$limit moves saved under $saved_by_50"
done

exit $failed
