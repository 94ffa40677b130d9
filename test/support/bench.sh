# The scripts in test/ read this file. It makes an optimized build of bench/main.stet, and has the
# checks that they make of it. A script goes on after a check that fails, and fails when it ends.
set -e

folder=$(mktemp -d)
failures=0
trap 'rm -r "$folder"; [ "$failures" = 0 ] || exit 1' EXIT
stet build bench/main.stet -o "$folder/bench"

fail() {
  echo "$request: $1"
  failures=$((failures + 1))
}

# Takes the arguments for bench, a pattern for its outcome, and a limit in seconds, which is 60 if
# it's left out.
expect() {
  request=$1
  outcome=$(timeout "${3:-60}" "$folder/bench" $request 2>"$folder/log") ||
    outcome="exit code $?, where 124 is a timeout"
  case "$outcome" in
    $2) ;;
    *) fail "expected $2, but got $outcome"; cat "$folder/log" ;;
  esac
}

# Follows `expect`, and takes the most time that its plan may take.
and_plan_takes_at_most() {
  [ "${outcome##*, taking }" -le "$1" ] || fail "got $outcome, but the plan may take $1"
}

# Follows `expect`, and takes a limit in seconds for just the call that bench timed. For the way
# back, that leaves out planning.
and_call_takes_under() {
  took=$(sed 's/.* took //' "$folder/log")
  case "$took" in
    *[0-9]ms | *[0-9]us) ;;
    *) [ "${took%%[.s]*}" -lt "$1" ] || fail "took $took, but may take $1 s" ;;
  esac
}
