#!/bin/sh
# usage: budgets/run.sh NAME [ARGUMENT...]
#
# Each program in this folder measures a bound that README.md gives for time or memory, and fails if
# it's broken. That's only meaningful in an optimized build, so this makes one and runs it.
set -e
name=$1
shift
folder=$(mktemp -d)
trap 'rm -rf "$folder"' EXIT
stet build "budgets/$name.stet" -o "$folder/$name"
"$folder/$name" "$@"
