#!/bin/sh
# Checks the rule of tens of millions of samples a second. A script that's written in Stet isn't
# optimized, so this builds the check as a user's program would be built.
set -e
folder=$(mktemp -d)
trap 'rm -rf "$folder"' EXIT

echo "With the widest vectors that this machine has:"
stet build bench/floor.stet -o "$folder/widest"
"$folder/widest"

# AVX2 has its own code, which a machine with AVX-512 wouldn't otherwise run.
echo "On one core, without AVX-512:"
stet build --no-avx512 bench/floor.stet -o "$folder/narrow"
STET_CORES=1 "$folder/narrow"
