#!/bin/sh
# Runs the million-asset audit. It needs an optimized build, since a development build tests all of
# an IdMap each time that a value is added.
set -e
folder=$(mktemp -d)
trap 'rm -r "$folder"' EXIT
stet build bench/large.stet -o "$folder/large"
"$folder/large"
