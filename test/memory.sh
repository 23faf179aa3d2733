#!/bin/sh
# Checks what a run holds beyond its routine's memory, in an optimized build with real threads.
set -e
folder=$(mktemp -d)
trap 'rm -rf "$folder"' EXIT
stet build bench/memory.stet -o "$folder/memory"
count=$("$folder/memory")
for cores in 1 4; do
  for case in $(seq "$count"); do STET_CORES=$cores "$folder/memory" "$case"; done
done
