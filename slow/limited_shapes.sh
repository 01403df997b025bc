#!/bin/sh
# Checks that no shape of workload makes planning with --max-moves slow. It takes a few minutes, so
# run it by hand from the project's top, after `stet build`.
set -eu

top=$PWD
folder=$(mktemp -d)
trap 'rm -r "$folder"' EXIT
cd "$folder"
PROGRAM=$top/tmp/main sh "$top/test/shapes.sh" --max-moves 1000
