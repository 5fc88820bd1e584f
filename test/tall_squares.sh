#!/bin/sh
# A script that's written in Stet isn't optimized, so this builds the check as a caller would.
set -eu

folder=$(mktemp -d)
trap 'rm -rf "$folder"' EXIT

stet build test/optimized/tall_squares.stet -o "$folder/squares"
"$folder/squares"
