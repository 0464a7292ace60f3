#!/bin/sh
set -e

stet build demo/main.stet -o tmp/demo

for patch in demo/patches/*.patch; do
  # Three pictures, each with a header of 13 bytes.
  test "$(tmp/demo record "$patch" --width 64 --height 36 --frames 3 | wc -c)" -eq $((3 * (13 + 64 * 36 * 3)))
  test "$(tmp/demo play "$patch" --width 8 --height 6 --frames 2 | wc -l)" -eq 6
  tmp/demo time "$patch" --frames 2 | grep -q '^1280x720: .* frames a second$'
done

echo 'screen = add screen 1' > tmp/loop.patch
status=0
tmp/demo record tmp/loop.patch 2> tmp/loop.log || status=$?
test "$status" -eq 1
grep -q 'this loop has no delay in it: screen' tmp/loop.log

printf 'x = saw speed=0.25\nscreen = rgb x 7 9\n' > tmp/saw.patch
tmp/demo record tmp/saw.patch --width 2 --height 1 --frames 2 > tmp/saw.ppm
printf 'P6\n2 1\n255\n\000\007\011\000\007\011P6\n2 1\n255\n\100\007\011\100\007\011' | cmp - tmp/saw.ppm

# When its output is closed, it says so and exits with 1.
{
  status=0
  tmp/demo play tmp/saw.patch 2> tmp/closed.log || status=$?
  echo "$status" > tmp/closed.status
} | head -c 1 > /dev/null
test "$(cat tmp/closed.status)" -eq 1
grep -q "^demo: .*it's closed" tmp/closed.log

# A patch that comes down a pipe is only read once.
test "$(echo 'screen = 9' | tmp/demo play /dev/stdin --width 1 --height 2 --frames 30 | grep -c '\[J')" -eq 0

# Waits until the picture that was drawn last, or the row under it, has this text.
shows() {
  for _ in $(seq 100); do
    if tail -n 2 tmp/live.log | grep -q "$1"; then return; fi
    sleep 0.1
  done

  echo "the demo never showed $1" >&2
  exit 1
}

rm -f tmp/live.patch
echo 'screen = 11' > tmp/live.patch
: > tmp/live.log
tmp/demo play tmp/live.patch --width 1 --height 2 --frames 3600 > tmp/live.log &
player=$!
trap 'kill $player' EXIT
shows '11;11;11'
echo 'screen = 22' > tmp/live.patch
shows '22;22;22'
echo 'screen = missing' > tmp/live.patch
shows 'no module is named missing'
shows '22;22;22'
rm tmp/live.patch
shows 'no such file'
mkfifo tmp/live.patch
shows "isn't an ordinary file"
rm tmp/live.patch
echo 'screen = 33' > tmp/live.patch
shows '33;33;33'
