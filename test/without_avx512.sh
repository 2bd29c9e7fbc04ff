#!/bin/sh
# The other scripts use the widest vectors that this processor has. Most laptops have narrower ones,
# and get other machine code, so this tries the hard cases on that too.
set -e
program=$(mktemp -d)/awkward
trap 'rm -r "$(dirname "$program")"' EXIT
stet build test/awkward.stet --no-avx512 -o "$program"
"$program"
