#!/bin/sh
# A script in Stet isn't optimized, and this one measures time.
set -e
folder=$(mktemp -d)
trap 'rm -rf "$folder"' EXIT
stet build tests/ragged_sides.stet -o "$folder/ragged_sides"
"$folder/ragged_sides"
