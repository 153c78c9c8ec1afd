#!/bin/sh
# Relabels 10,000 of a million assets, in an optimized build.
set -e
folder=$(mktemp -d)
trap 'rm -r "$folder"' EXIT
stet build bench/relabeling.stet -o "$folder/relabeling"
"$folder/relabeling"
