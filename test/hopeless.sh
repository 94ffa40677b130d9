#!/bin/sh
# However a hopeless problem is padded, max_effort has to stop its search. Each takes a few seconds.
. test/support/bench.sh

gave_up='no plan was found within max_effort*'
expect 'terms 100000' "$gave_up"
expect 'sums 3000' "$gave_up"
expect 'nesting 3000' "$gave_up"
expect 'nested_sum 100000' "$gave_up"
expect 'rules 100000' "$gave_up"
expect 'words 20000000' "$gave_up"
expect 'dead_ends 500000' "$gave_up"
expect 'fixed_settings 500000' "$gave_up"
expect 'stuck 500' "$gave_up"
expect 'table 100000' "$gave_up"
expect 'prices 20000' "$gave_up"
