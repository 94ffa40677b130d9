#!/bin/sh
# Finds the way back from the end of large plans, in an optimized build.
set -e

folder=$(mktemp -d)
trap 'rm -r "$folder"' EXIT
stet build bench/main.stet -o "$folder/bench"

# Takes a scenario with its numbers, the outcome, and a limit in seconds that leaves out planning.
expect() {
  outcome=$(timeout 60 "$folder/bench" back $1 2>"$folder/log") ||
    outcome="exit code $?, where 124 is a timeout"
  if [ "$outcome" != "$2" ]; then echo "$1: expected $2, but got $outcome"; exit 1; fi

  took=$(sed 's/.* took //' "$folder/log")
  case "$took" in
    *[0-9]ms | *[0-9]us) ;;
    *) [ "${took%%[.s]*}" -lt "$3" ] || { echo "$1: took $took, but may take $3 s"; exit 1; } ;;
  esac
}

expect 'ring 200 0' '208 changes in 26 waves, taking 26' 5
expect 'services 50000 7' '100000 changes in 12500 waves, taking 64294' 20
expect 'ramps 100000' '400000 changes in 100000 waves' 20
