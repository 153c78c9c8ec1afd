#!/bin/sh
# A new function in assetsweep.stet can't make a reconciliation forget what it has fired or withdrawn.
set -e
folder=$(mktemp -d)
trap 'rm -r "$folder"' EXIT

# Checks a copy of the package, with this function added.
check_with() {
  cp ./*.stet "$folder"
  printf '\n%s\n' "$1" >> "$folder/assetsweep.stet"
  (cd "$folder" && stet check assetsweep.stet > log 2>&1)
}

# Expects the compiler to refuse a function ($2), with this error code ($1).
refuses() {
  if check_with "$2" || ! grep -q "error: $1:" "$folder/log"; then
    echo "this wasn't refused with $1: $2"
    cat "$folder/log"
    exit 1
  fi
}

rebuild='-> Reconciliation { Reconciliation { findings: r.findings, survey: r.survey, missing: r.missing'

refuses missing-field "pub fn again(r: Reconciliation) $rebuild } }"
refuses other-route "pub fn again(r: Reconciliation) $rebuild, tally: Tally.new() } }"
refuses private-field "pub fn again(r: Reconciliation) $rebuild, tally: Tally { fired: Map(), withdrawn: Map() } } }"
refuses take-needed "pub fn again(r: Reconciliation) $rebuild, tally: r.tally } }"
refuses other-route "pub fn reset(edit r: Reconciliation) { r.tally = Tally.new() }"

# One that uses up the first and keeps its record is harmless, and compiles.
check_with "pub fn again(take r: Reconciliation) $rebuild, tally: take r.tally } }"
