#!/bin/sh
# However a hopeless problem is padded, max_effort has to stop its search. Each takes a few seconds.
set -e

folder=$(mktemp -d)
trap 'rm -r "$folder"' EXIT
stet build bench/main.stet -o "$folder/bench"

status=0
gives_up() {
  if ! timeout 60 "$folder/bench" "$1" "$2" | grep -q '^no plan was found within max_effort'; then
    echo "$1 $2: didn't give up within a minute"
    status=1
  fi
}

gives_up terms 100000
gives_up sums 3000
gives_up nesting 3000
gives_up nested_sum 100000
gives_up rules 100000
gives_up words 20000000
gives_up dead_ends 500000
gives_up fixed_settings 500000
gives_up stuck 500
gives_up table 100000
gives_up prices 20000
exit $status
