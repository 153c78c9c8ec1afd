#!/bin/sh
# Adds 1,000 small sweeps to a million assets, in an optimized build.
set -e
folder=$(mktemp -d)
trap 'rm -r "$folder"' EXIT
stet build bench/follow_ups.stet -o "$folder/follow_ups"
"$folder/follow_ups"
