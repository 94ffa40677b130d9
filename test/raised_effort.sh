#!/bin/sh
# Makes easy requests with far more effort than they need, or than the memory could hold.
. test/support/bench.sh

most=72057594037927936
expect 'plain_upgrade 20' '80 changes in 16 waves' 10
expect 'plain_upgrade 20 effort=1000000000000' '80 changes in *' 10
expect "plain_upgrade 20 effort=$most" '80 changes in *' 10
expect 'swap 1000000000 effort=100000000000000' '3 changes in 3 waves' 10
expect "swap 1000000000 effort=$most" '3 changes in 3 waves' 10
