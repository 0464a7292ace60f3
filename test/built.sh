#!/bin/sh
set -e

# Compares the optimized build with the plain version.
stet build tests/full_size.stet -o tmp/full_size
tmp/full_size
