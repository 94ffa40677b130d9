#!/bin/sh
# Finds the way back from the end of large plans.
. test/support/bench.sh

expect 'back ring 200 0' '208 changes in 26 waves, taking 26'
and_call_takes_under 5
expect 'back services 50000 7' '100000 changes in 12500 waves, taking 64294'
and_call_takes_under 20
expect 'back ramps 100000' '400000 changes in 100000 waves'
and_call_takes_under 20

# A limit is only passed once nearly all of a large wave has finished.
expect 'back busy 1000 waves=16 squares=113' '2000 changes in *' 10
expect 'back busy 500 waves=16 squares=101' '1000 changes in *' 10

# Each of many changes passes many waves, under a long rule.
expect 'back launch 5000' '6000 changes in *' 10
