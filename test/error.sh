#!/bin/sh
# Checks the bound on error, on thousands of drawn streams of pulses. That takes an optimized build.
set -e
folder=$(mktemp -d)
trap 'rm -rf "$folder"' EXIT

stet build bench/misses.stet -o "$folder/misses"
"$folder/misses"
