#!/bin/sh
set -e

# Compares the optimized build with the plain version, with and without its widest vectors.
stet build tests/full_size.stet -o tmp/full_size
tmp/full_size
stet build tests/full_size.stet --no-avx512 -o tmp/full_size_narrow
tmp/full_size_narrow

stet build tests/every_angle.stet -o tmp/every_angle
tmp/every_angle
