#!/bin/sh
set -e

stet build tests/exhaustive.stet -o tmp/exhaustive
tmp/exhaustive
