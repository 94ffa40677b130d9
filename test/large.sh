#!/bin/sh
# Plans large problems with the default options, in an optimized build.
set -e

folder=$(mktemp -d)
trap 'rm -r "$folder"' EXIT
stet build bench/main.stet -o "$folder/bench"

# Takes a scenario, its size, a pattern for the outcome, and perhaps a limit in seconds. Each takes a
# few, and its size is such that work which is uncounted or quadratic would take it far past that.
expect() {
  outcome=$(timeout "${4:-60}" "$folder/bench" "$1" "$2") ||
    outcome="exit code $?, where 124 is a timeout"
  case "$outcome" in
    $3) ;;
    *) echo "$1 $2: expected $3, but got $outcome"; exit 1 ;;
  esac
}

expect services 50000 '100000 changes in 12500 waves'
expect ramps 100000 '400000 changes in 100000 waves'
expect needs 200000 '200002 changes in 25001 waves'
expect upgrade 1000 '8000 changes in 1205 waves'
expect swaps 100 '300 changes in 300 waves'
expect borrow 1000 '22 changes in 6 waves'
expect regroup 480 '468 changes in 59 waves' 30
expect regroup 720 '702 changes in 88 waves'
expect rotate 500 '500 changes in 63 waves' 30
expect deadlock 100 'every way to the target breaks a rule; *'
expect hopeless 100 'no plan was found within max_effort; *'
expect table 3000 'no plan was found within max_effort*'
