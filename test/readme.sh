#!/bin/sh
# Runs each program in README.md as a new user would, and compares what it prints with the page.
set -e

package=$PWD
folder=$(mktemp -d)
trap 'rm -r "$folder"' EXIT
cd "$folder"
stet new . tool empty
stet add "$package" ops/safesteps

# Each program is followed by a block of text with its output.
awk '
  /^```stet$/ { file = "example" ++count ".stet"; next }
  /^```text$/ { file = "example" count ".txt"; next }
  /^```$/ { file = "" }
  file { print > file }
' "$package/README.md"

for program in example*.stet; do
  stet run "$program" > printed
  diff "${program%.stet}.txt" printed
done
