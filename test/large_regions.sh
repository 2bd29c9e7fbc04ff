#!/bin/sh
# A .stet script isn't optimized, so the largest regions are timed in a program that's built as a
# caller's would be.
set -e
program=$(mktemp -d)/regions
trap 'rm -r "$(dirname "$program")"' EXIT
stet build bench/regions.stet -o "$program"
"$program"
