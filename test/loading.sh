#!/bin/sh
# Checks that hostile code takes at most 64 MB to load, in an optimized build as a host would use.
set -e
folder=$(mktemp -d)
trap 'rm -rf "$folder"' EXIT
stet build bench/loading.stet -o "$folder/loading"
"$folder/loading"
