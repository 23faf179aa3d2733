#!/bin/sh
# Checks that a few long rows take no longer than one, in an optimized build as a host would use.
set -e
folder=$(mktemp -d)
trap 'rm -rf "$folder"' EXIT
stet build bench/rows.stet -o "$folder/rows"
"$folder/rows"
