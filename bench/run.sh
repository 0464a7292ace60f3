#!/bin/sh
# Times the live set and the other patches at both sizes. Its arguments are passed to each run, and
# BENCH can name a build to time in place of this one.
set -e

if test -z "$BENCH"; then
  stet build bench/main.stet -o tmp/bench > /dev/null
  BENCH=tmp/bench
fi

for size in "1920 1080 4" "3840 2160 1"; do
  for load in "live 600" "tunnel 1500" "spiral 1500" "stripes 3000"; do
    echo "$size $load" | {
      read -r width height scale name frames
      test "$name" = live || frames=$((frames * scale))
      printf '%-8s %sx%s %6s frames: ' "$name" "$width" "$height" "$frames"
      "$BENCH" "demo/patches/$name.patch" --width "$width" --height "$height" --frames "$frames" "$@"
    }
  done
done
