#!/bin/sh
set -e

# This times single frames and needs 7 GB, so run it by itself, on a quiet machine.
stet build tests/drops.stet -o tmp/drops
tmp/drops
