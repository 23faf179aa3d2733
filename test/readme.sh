#!/bin/sh
# Follows README.md's steps for making a thumbnail, and expects the output that it shows.
set -e
package=$PWD
folder=$(mktemp -d)
trap 'rm -rf "$folder"' EXIT

# Prints one of README.md's blocks of code, counting from 1.
block() { awk -v wanted="$1" '/^```/ { fences++; next } fences == 2 * wanted - 1' "$package/README.md"; }

cd "$folder"
eval "$(block 1 | sed 's|\.\./pixelbox|"$package"|')"
block 2 > src/main.stet
stet run > "$folder/printed"
block 3 | diff - "$folder/printed"
