#!/bin/sh
# Checks that small calls don't slow down as an audit grows, in an optimized build.
set -e
folder=$(mktemp -d)
trap 'rm -r "$folder"' EXIT
stet build bench/growth.stet -o "$folder/growth"
"$folder/growth"
