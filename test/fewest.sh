#!/bin/sh
# A script in Stet isn't optimized, and this comparison has to run the real vector code.
set -e
folder=$(mktemp -d)
trap 'rm -rf "$folder"' EXIT
stet build tests/fewest.stet -o "$folder/fewest"
"$folder/fewest"
