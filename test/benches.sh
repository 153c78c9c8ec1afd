#!/bin/sh
# Runs each program in bench/, which fails if an answer is wrong or a call is too slow. They need
# optimized builds, since a development build tests all of an IdMap each time that a value is added.
set -e
folder=$(mktemp -d)
trap 'rm -r "$folder"' EXIT
benches=$(grep -l '^fn main' bench/*.stet)
for bench in $benches; do
  echo "$bench"
  stet build "$bench" -o "$folder/bench"
  "$folder/bench"
done
