#!/bin/sh
set -e

stet build demo/main.stet -o tmp/demo

for patch in demo/patches/*.patch; do
  # Three pictures, each with a header of 13 bytes.
  test "$(tmp/demo record "$patch" --width 64 --height 36 --frames 3 | wc -c)" -eq $((3 * (13 + 64 * 36 * 3)))
  test "$(tmp/demo play "$patch" --width 8 --height 6 --frames 2 | wc -l)" -eq 6
  tmp/demo time "$patch" --frames 2 | grep -q '^1280x720: .* frames a second$'
done

echo 'screen = add screen 1' > tmp/loop.patch
status=0
tmp/demo record tmp/loop.patch 2> tmp/loop.log || status=$?
test "$status" -eq 1
grep -q 'this loop has no delay in it: screen' tmp/loop.log
