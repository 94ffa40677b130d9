#!/bin/sh
# Makes requests that have plain answers, in an optimized build. Each has to be answered in 10 s.
set -e

folder=$(mktemp -d)
trap 'rm -r "$folder"' EXIT
stet build bench/main.stet -o "$folder/bench"

# Takes the arguments for bench, and a pattern for the outcome.
status=0
expect() {
  outcome=$(timeout 10 "$folder/bench" $1) || outcome="exit code $?, where 124 is a timeout"
  case "$outcome" in
    $2) ;;
    *) echo "$1: expected $2, but got $outcome"; status=1 ;;
  esac
}

# Takes the arguments, the number of changes, and the most time that the plan may take.
expect_time() {
  expect "$1" "$2 changes in *, taking *"
  case "$outcome" in
    *taking*) [ "${outcome##* }" -le "$3" ] || { echo "$1: $outcome, but may take $3"; status=1; } ;;
  esac
}

# Many settings step aside while the database migrates.
for pools in pools summed_pools; do
  expect "$pools 4" '10 changes in 4 waves'
  expect "$pools 4 0" '10 changes in 4 waves, taking 4'
  expect "$pools 20" '42 changes in *'
done
expect 'slow_pools 3' '62 changes in *'
expect 'stop 200' '402 changes in *'
expect 'tree 30' '62 changes in *'
expect 'tree 200' '402 changes in *'
expect 'mesh 50' '102 changes in *'

# A limit is only passed once nearly all of a large wave has finished.
expect 'back busy 1000 waves=16 squares=113' '2000 changes in *'
expect 'back busy 500 waves=16 squares=101' '1000 changes in *'
expect_time 'surge 1000 0 waves=16 squares=53' 2000 3700
expect_time 'weighted 1000 0 waves=16' 2000 134

# Each of many changes passes many waves, under a long rule.
expect 'drain 5000' '6000 changes in 1001 waves'
expect 'drain_last 5000' '6000 changes in 1001 waves'
expect 'back launch 5000' '6000 changes in *'

# The effort is far more than is needed, or than the memory could hold.
most=72057594037927936
expect 'plain_upgrade 20' '80 changes in 16 waves'
expect 'plain_upgrade 20 effort=1000000000000' '80 changes in *'
expect "plain_upgrade 20 effort=$most" '80 changes in *'
expect 'swap 1000000000 effort=100000000000000' '3 changes in 3 waves'
expect "swap 1000000000 effort=$most" '3 changes in 3 waves'

exit $status
