#!/bin/sh
# Checks that erasing isn't slower on a large device, which takes an optimized build.
set -e
out=$(mktemp -d)
trap 'rm -rf "$out"' EXIT
stet build bench/erase.stet -o "$out/erase"
"$out/erase" 150000
"$out/erase" 3000000
