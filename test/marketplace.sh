#!/bin/sh
# Runs the benchmark at its full size, with one copy of the logs and with two,
# which takes an optimized build.
set -e
out=$(mktemp -d)
trap 'rm -rf "$out"' EXIT
stet build bench/marketplace.stet -o "$out/marketplace"
"$out/marketplace"
"$out/marketplace" 2
