#!/bin/sh
# Retags 1,000 of a million assets, in an optimized build.
set -e
folder=$(mktemp -d)
trap 'rm -r "$folder"' EXIT
stet build bench/retags.stet -o "$folder/retags"
"$folder/retags"
