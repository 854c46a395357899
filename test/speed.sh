#!/bin/sh
# Checks the rule of tens of millions of samples a second. A script that's written in Stet isn't
# optimized, so this builds the check as a user's program would be built.
set -e
folder=$(mktemp -d)
trap 'rm -rf "$folder"' EXIT
stet build bench/floor.stet -o "$folder/floor"

# With narrower vectors, only the README's three formats are fast enough on all of their signals.
if grep -qs avx512 /proc/cpuinfo; then
  "$folder/floor" every-width
else
  echo "Found no AVX-512, so the other widths aren't checked."
  "$folder/floor"
fi

stet build --no-avx512 bench/floor.stet -o "$folder/narrow"
STET_CORES=1 "$folder/narrow"
