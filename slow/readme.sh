#!/bin/sh
# Runs and proves each whole program in README.md, as a new one that adds this package. It has to
# print the text that follows it there. Run this from the package's folder.
set -eu
package=$(pwd)
work=$(mktemp -d)
trap 'rm -rf "$work"' EXIT

awk -v work="$work" '
  /^```./ { kind = substr($0, 4); block = ""; next }
  /^```$/ {
    if (kind == "stet" && block ~ /fn main/) printf "%s", block > (work "/example" ++count ".stet")
    if (kind == "text") printf "%s", block > (work "/example" count ".txt")
    next
  }
  { block = block $0 "\n" }
' README.md

for source in "$work"/*.stet; do
  program=${source%.stet}
  cd "$work"
  stet new "$program" tool empty
  cd "$program"
  stet add "$package" ops/opsgram
  cp "$source" src/main.stet
  stet run src/main.stet > printed.txt
  diff "$program.txt" printed.txt
  stet prove
done
