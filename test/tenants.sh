#!/bin/sh
# Checks that a plan leaves at most a quarter more crossings than keeping each tenant whole does,
# that moving pays while it's under way, even with no extra room, and that a limit on moves buys at
# least its share of the gain.
set -eu

failed=0

# Writes a workload, and prints the crossings that putting whole tenants on each node in turn would
# leave. A transaction uses a tenant's first row and two of its others, but one time in twenty the
# last comes from a random tenant.
generate() {
  awk -v seed=$seed -v nodes=$nodes -v tenants=$tenants -v size=$size -v capacity=$capacity \
    -v order=$order '
    function below(count) { return int(rand() * count) }
    function shuffle(items,   at, other, held) {
      for (at = rows - 1; at > 0; at--) {
        other = below(at + 1)
        held = items[at]; items[at] = items[other]; items[other] = held
      }
    }

    BEGIN {
      srand(seed)
      rows = tenants * size
      for (row = 0; row < rows; row++) start[row] = row % nodes
      shuffle(start)

      for (at = 0; at < rows; at++) {
        declared[at] = order == "interleaved" ? at % tenants * size + int(at / tenants) : at
        if (order == "reversed") declared[at] = rows - 1 - at
        name[at] = at
      }

      if (order == "random") shuffle(declared)
      shuffle(name)

      for (node = 0; node < nodes; node++) print "node n" node, capacity > "workload"
      for (at = 0; at < rows; at++) print "row r" name[declared[at]], "n" start[at], 0 > "workload"
      for (txn = 0; txn < 50000; txn++) {
        tenant = below(tenants)
        guest = below(20) == 0 ? below(tenants) : tenant
        second = tenant * size + 1 + below(size - 1)
        do { third = guest * size + 1 + below(size - 1) } while (third == second)
        print "txn read r" name[tenant * size] "; read r" name[second] "; read r" name[third] > "workload"
        crossings += int(tenant * nodes / tenants) != int(guest * nodes / tenants)
      }

      print crossings
    }'
}

check() {
  whole=$(generate)
  "$PROGRAM" plan workload > report
  planned=$(awk 'NR == 1 { print $4 }' report)
  [ $((4 * planned)) -le $((5 * whole)) ] || {
    echo "$planned crossings, but $whole with whole tenants: $tenants tenants of $size rows," \
      "$nodes nodes of $capacity, $order order, seed $seed"
    failed=1
  }
}

# Tries each order of declaring the rows, on nodes that are full or have 5% or 20% to spare.
check_all() {
  nodes=$1 tenants=$2 size=$3
  for order in tenant reversed interleaved random; do
    for percent in 100 105 120; do
      capacity=$((tenants * size / nodes * percent / 100))
      seed=$((seed + 1))
      check
    done
  done
}

check_moving() {
  timeout 30 "$PROGRAM" run workload --clients 32 --extra-room 0 "$@" > report && awk '
    $1 == "before" { before = $2 }
    $1 == "moving" { moving = $2 }
    $1 == "Extra" { over = 1 }
    END { exit over || !(moving < before) }' report || {
    echo "moving was slow or went over: nodes of $capacity, $order order, seed $seed, $*"
    grep -v ' -> ' report
    failed=1
  }
}

check_share() {
  limit=$1
  shift
  "$PROGRAM" plan workload "$@" > whole
  timeout 30 "$PROGRAM" plan workload --max-moves $limit "$@" > report && awk -v limit=$limit '
    FNR == 1 { saved[FILENAME] = $2 - $4 }
    $3 == "->" { moves[FILENAME]++ }
    END {
      exit moves["report"] > limit || saved["report"] * moves["whole"] < limit * saved["whole"]
    }' whole report || {
    echo "$limit moves were slow, too many or saved too little: nodes of $capacity, seed $seed, $*"
    grep -h '^Crossings\|^Plan' whole report
    failed=1
  }
}

seed=0
for draw in 1 2 3; do check_all 8 64 100; done
check_all 4 12 500
check_all 20 400 15

nodes=8 tenants=64 size=100
for order in tenant random; do
  for capacity in 840 801; do
    seed=$((seed + 1))
    generate > /dev/null
    for pace in 1 50; do check_moving --pace $pace; done
    check_moving --pace 50 --loss 10 --repeats 10 --lag 10 --restarts 100
  done
done

for order in tenant random; do
  for capacity in 960 801; do
    seed=$((seed + 1))
    generate > /dev/null
    check_share 100
    check_share 1000
  done
done
check_share 100 --extra-room 0

exit $failed
