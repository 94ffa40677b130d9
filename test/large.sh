#!/bin/sh
# Plans large problems with the default effort.
. test/support/bench.sh

# Each takes a few seconds, and its size is such that work which is uncounted or quadratic would
# take it far past its limit.
expect 'services 50000' '100000 changes in 12500 waves'
expect 'ramps 100000' '400000 changes in 100000 waves'
expect 'needs 200000' '200002 changes in 25001 waves'
expect 'upgrade 1000' '8000 changes in 1205 waves'
expect 'swaps 100' '300 changes in 300 waves'
expect 'borrow 1000' '22 changes in 6 waves'
expect 'regroup 480' '468 changes in 59 waves' 30
expect 'regroup 720' '702 changes in 88 waves'
expect 'rotate 500' '500 changes in 63 waves' 30
expect 'deadlock 100' 'every way to the target breaks a rule; *'
expect 'hopeless 100' 'no plan was found within max_effort; *'
expect 'table 3000' 'no plan was found within max_effort*'

# Many settings step aside while the database migrates.
for pools in pools summed_pools; do
  expect "$pools 4" '10 changes in 4 waves' 10
  expect "$pools 20" '42 changes in *' 10
done
expect 'slow_pools 3' '62 changes in *' 10
expect 'stop 200' '402 changes in *' 10
expect 'tree 30' '62 changes in *' 10
expect 'tree 200' '402 changes in *' 10
expect 'mesh 50' '102 changes in *' 10

# Each of many changes passes many waves, under a long rule.
expect 'drain 5000' '6000 changes in 1001 waves' 10
expect 'drain_last 5000' '6000 changes in 1001 waves' 10
