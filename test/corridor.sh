#!/bin/sh
# Adds 20,000 corridor sweeps that read retagged assets, in an optimized build.
set -e
folder=$(mktemp -d)
trap 'rm -r "$folder"' EXIT
stet build bench/corridor.stet -o "$folder/corridor"
"$folder/corridor"
