#!/bin/sh
# Runs the benchmark's batch of uploads, whose photos are large enough for real threads, with and
# without AVX-512. The digest is of every picture, fault and fuel count, as checked code gives them.
set -e
folder=$(mktemp -d)
trap 'rm -rf "$folder"' EXIT
for option in "" --no-avx512; do
  stet build bench/uploads.stet $option -o "$folder/uploads"
  found=$("$folder/uploads" | tail -n 1)
  echo "$found"
  test "$found" = "50 faults, digest ebe981910a6e34ec"
done
