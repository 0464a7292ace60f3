# Notes

## Open questions
- The spec doesn't say what a patch looks like, or which waves and mixers there are. README.md gives the ones that were chosen.

## Rules that must always hold
1. I get exactly the pixels that I'd get if every module were worked out at every dot.
2. A delay shows me a whole finished frame, exactly as old as I asked, and never the one that's being drawn.
3. A loop with no delay in it is refused, and a loop through a delay is played.
4. A pixel that gets too bright or too dark stops at white or black, and its neighbor doesn't change.
5. A knob moves on the frame that I said, never overshoots, and ends where I sent it.
6. Work that changes once a frame or once a line isn't done for each pixel, so my patch plays at full speed.
