#!/bin/sh
# Checks the rule of tens of millions of samples a second. A script that's written in Stet isn't
# optimized, so this builds the check as a user's program would be built.
set -e
folder=$(mktemp -d)
trap 'rm -rf "$folder"' EXIT
stet build bench/floor.stet -o "$folder/floor"
"$folder/floor"
