#!/bin/sh
set -e

# Compares the optimized build with the plain version, without its widest vectors.
stet build tests/full_size.stet --no-avx512 -o tmp/full_size_narrow
tmp/full_size_narrow
