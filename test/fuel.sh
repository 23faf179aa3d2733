#!/bin/sh
# Checks that fuel bounds a fast loop's time. That's only meaningful in an optimized build, which a
# .stet script doesn't get.
set -e
folder=$(mktemp -d)
trap 'rm -rf "$folder"' EXIT
stet build bench/fuel.stet -o "$folder/fuel"
"$folder/fuel"
