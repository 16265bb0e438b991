#!/bin/sh
# The other tests run vector code a lane at a time. An optimized build tries the processor's own
# vector instructions, and a second one tries AVX2 on a processor that also has AVX-512.
set -e
work=$(mktemp -d)
trap 'rm -r "$work"' EXIT

stet build testing/full_size.stet -o "$work/widest"
"$work/widest"
stet build testing/full_size.stet --no-avx512 -o "$work/narrower"
"$work/narrower"
