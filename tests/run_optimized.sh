# Builds each program that is named, and runs it. A script in Stet isn't optimized, so this is for
# the checks that measure time or have to run the real vector code. They're shared among a few
# scripts in test/, so that none takes over a minute.
set -e
folder=$(mktemp -d)
trap 'rm -rf "$folder"' EXIT
for source in "$@"; do
  stet build "$source" -o "$folder/program"
  "$folder/program"
done
