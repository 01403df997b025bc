#!/bin/sh
# Checks that scans of any width, on few nodes or many, plan in about the time of a million random
# pairs, which use as many rows in all. It takes ten minutes, so run it by hand from the project's
# top, after `stet build`.
set -eu

top=$PWD
folder=$(mktemp -d)
trap 'rm -r "$folder"' EXIT
cd "$folder"
program=${PROGRAM:-$top/tmp/main}
failed=0

. "$top/test/scan_workload"

generate 1000 50 0 0
awk 'function any_row() { return "r" int(40000 * rand()) }
BEGIN {
  srand(1)
  for (txn = 0; txn < 1000000; txn++) print "txn read " any_row() "; read " any_row()
}' >> workload
mv workload pairs

for options in "" "--max-moves 10" "--max-moves 1000"; do
  began=$(date +%s)
  "$program" plan pairs $options > report
  yardstick=$(($(date +%s) - began))
  for width in 40000 4000 400; do
    # Hundreds of scans under a large limit are known to be slower, as README.md says.
    times=1
    if [ $width -lt 40000 ] && [ "$options" = "--max-moves 1000" ]; then times=3; fi
    allowed=$((yardstick * times * 3 / 2))
    for nodes in "10 4000" "100 410" "1000 40" "1000 50"; do
      generate $nodes $((2000000 / width)) $width
      timeout $allowed "$program" plan workload $options > report || {
        echo "no answer in $allowed s: $width rows wide, nodes and capacity $nodes, $options"
        failed=1
      }
    done
  done
done

exit $failed
