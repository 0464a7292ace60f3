# Notes

## Open questions
- Should `across` and `down` be kept more finely than a 65,536th? At a width of 1920, `across=19.2` is meant as a cycle of 100 pixels, but it's kept as 19.199997. So a square's first bar is 51 pixels wide, and those after it are 50. I kept the rule that settings are in 65,536ths, since finer ones would change other patches' pixels. Whole numbers, halves, quarters and so on are exact.
- Should the limit count the colors that a kept delay holds? Such a delay stays in color even if its input is now gray, so delays of its red, green and blue are recorded apart. They count as one signal, as in a fresh start, so a change can still pass the limit that way.

## Rules that must always hold
1. I get exactly the pixels that I'd get if every module were worked out at every dot. After any changes of patch, each wave still has its own total and each delay its own finished pictures, even where two are written alike.
2. A delay, slow or not, shows me a whole finished frame, exactly as old as I asked, and never the one that's being drawn. If it doesn't hold one that old, it's black. It never shows one from an earlier patch when this patch has drawn one that's old enough.
3. A loop with no delay in it is refused, and a loop through a delay is played.
4. A pixel that gets too bright or too dark stops at white or black, and its neighbor doesn't change.
5. A knob moves on the frame that I said, and ends where I sent it. However often I turn it, it never steps away from where I last sent it or overshoots, and repeating a turn never delays its arrival. Editing its starting level sends it there.
6. Work that changes once a frame or once a line isn't done for each pixel, so my patch plays at full speed, which is 60 frames a second at 1920×1080.
7. A patch whose delays pass my limit is refused before its first frame, whether I start with it or change to it.
8. A change that's refused, or that's to the patch already playing, alters no pixel and no knob, whenever and however often I make it.
9. Pictures that no delay can show any more are given back, so memory doesn't grow with the number of changes, however many delays I drop each time.
10. At 1920×1080, an edit to one number in the live set fits, with its next frame, in a 60th of a second. Long delays don't make a change noticeably slower, and dropping or shortening many is no more noticeable than doing so to one long one. A patch with very many moves may take longer.
11. A delay's length answers on the very frame that its control moves, however far it jumps. Wherever the control stands, the delay holds as many pictures as the greater end of its sweep.
12. Stripes whose cycle is a whole number of pixels repeat exactly, all across the screen.

## Other rules
- A loop or a missing module is refused even in a part of the patch that the screen doesn't show.
- A setting is no delay, even a delay's own or a wave's speed. A loop through one is refused unless it also passes through a delay's picture.
- A move takes over from its knob's place, fraction included. Moves on the same frame happen in the order they're listed, and a turn by hand comes after them.
- A knob's place is kept in 65,536ths of a level, rounded toward where its move began. Its level, as shown and as read, only changes when that place reaches another whole level.
- A patch's own move always sets off afresh, even if it's the same as the glide under way. A turn by hand that's the same changes nothing, whichever of the two began that glide.
- A swept setting rounds toward its first end. A speed, and each end of its sweep, is kept to the nearest 2^32nd of a cycle, and the other settings but `frames` to the nearest 65,536th.
- Each end of a `frames` sweep is written as a fixed `frames` is, so `0` and `2.0` are bad lines.
- A swept delay's length is its greater end, both for the size limit and in a change, even if its control is a number that never takes it there.
- A wave's running total is kept in 2^32nds of a cycle. Each frame uses it to the nearest 65,536th, with a half going up.
- `multiply` and `mix` round down, so fading feedback reaches black.
- A change of speed never makes a wave jump. It affects the step to the next frame.
- A wave with a positive speed travels toward the start of its axis. A square starts its cycle at 255, and the other waves at 0.
- A delay blends the four pixels around each place, so with no zoom, turn or move it's an exact copy.
- A delay is still if both ends of its zoom are 1, and both ends of its turn and its moves are 0, to the nearest 65,536th, whatever its `frames`. So `turn=360` isn't still, and nor is a sweep that's parked at 1.
- Drawing into my own buffer writes every byte of it, whatever it held.
- A sweep's ends are exactly two dots apart, so `k:0...5` is refused. Write `k:0..0.5` or `k:0..5`.
- A name starts with an ASCII letter, has only letters, digits and `_`, and can't be a wave's.
- A module reaches the screen if any chain of inputs and settings leads there, whichever channels are used, and even if a sweep's ends are the same. A delay that doesn't reach it isn't recorded and doesn't count toward the size limit.
- A still delay counts toward the limit at the rate of its fastest channel, even if only a slower one is used.
- Two modules that are worked out in the same way from the same signals count as one delayed signal. Each delay's output is a signal of its own.
- A limit below 0 refuses every patch.
- In a change, two waves are only at the same place in the cycle if their totals agree to a 2^32nd. The pictures that kept delays still hold aren't counted toward the limit.
- Changes with no frame between them act one after the other. So what one drops or shortens stays forgotten when the next puts it back, and that includes a dropped knob's turns by hand.
- A turn by hand that's made again after a change is judged again as a repeat, against the glide that the jump and the new moves leave.
- The demo still stops if its patch can't be played at the start. Once it's playing, a complaint stays on the bottom row until the file can be played again.
- When its output is closed, the demo says so and exits with 1.
- A picture that `--width` or `--height` makes too large for the terminal is cut from its first frame. A terminal of one row shows none of it.
- The demo doesn't watch a patch that came down a pipe.
