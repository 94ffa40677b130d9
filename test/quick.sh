#!/bin/sh
# Plans large problems for the least time, with the default effort, in an optimized build.
set -e

folder=$(mktemp -d)
trap 'rm -r "$folder"' EXIT
stet build bench/main.stet -o "$folder/bench"

# Takes a scenario, its size, how far apart its slow settings are, the time that its plan has to
# take, and perhaps a limit in seconds.
expect() {
  outcome=$(timeout "${5:-60}" "$folder/bench" "$1" "$2" "$3") ||
    outcome="exit code $?, where 124 is a timeout"
  case "$outcome" in
    *", taking $4") ;;
    *) echo "$1 $2 $3: expected it to take $4, but got $outcome"; exit 1 ;;
  esac
}

expect ring 200 0 26 30
expect ring 200 10 118
expect upgrade 1000 20 2856
expect services 100000 7 130376
expect ramps 100000 3 3000000
expect rotate 500 7 324
