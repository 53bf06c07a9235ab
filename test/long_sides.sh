#!/bin/sh
# A script in Stet isn't optimized, and this one measures time.
set -e
folder=$(mktemp -d)
trap 'rm -rf "$folder"' EXIT
stet build tests/long_sides.stet -o "$folder/long_sides"
"$folder/long_sides"
