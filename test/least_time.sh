#!/bin/sh
# Plans large problems for the least time, with the default effort.
. test/support/bench.sh

expect 'ring 200 0' '*, taking 26' 30
expect 'ring 200 10' '*, taking 118'
expect 'upgrade 1000 20' '*, taking 2856'
expect 'services 100000 7' '*, taking 130376'
expect 'ramps 100000 3' '*, taking 3000000'
expect 'rotate 500 7' '*, taking 324'

# Many settings step aside while the database migrates.
expect 'pools 4 0' '10 changes in 4 waves, taking 4' 10
expect 'summed_pools 4 0' '10 changes in 4 waves, taking 4' 10

# A limit is only passed once nearly all of a large wave has finished.
expect 'surge 1000 0 waves=16 squares=53' '2000 changes in *, taking *' 10
and_plan_takes_at_most 3700
expect 'weighted 1000 0 waves=16' '2000 changes in *, taking *' 10
and_plan_takes_at_most 134
