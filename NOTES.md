# Notes

## Rules that must always hold
1. I get exactly the pixels that I'd get if every module were worked out at every dot. After any changes of patch, each wave still has its own total and each delay its own finished pictures, even where two are written alike.
2. A delay, slow or not, shows me a whole finished frame, exactly as old as I asked, and never the one that's being drawn. If it doesn't hold one that old, it's black. It never shows one from an earlier patch when this patch has drawn one that's old enough.
3. A delay's length answers on the very frame that its control moves, however far it jumps. Wherever the control stands, the delay holds as many pictures as the greater end of its sweep.
4. A loop that passes through no delay's picture is refused, even if the screen doesn't show it. A loop through a delay's picture is played.
5. A pixel that gets too bright or too dark stops at white or black, and its neighbor doesn't change.
6. A knob moves on the frame that I said, and ends where I sent it. However often I turn it, it never steps away from where I last sent it or overshoots, and repeating a turn never delays its arrival. Editing its starting level sends it there.
7. Stripes repeat exactly, all across the screen, when their setting, as it's kept, gives a cycle of a whole number of pixels.
8. Work that changes once a frame or once a line isn't done for each pixel, so my patch plays at full speed, which is 60 frames a second at 1920×1080.
9. A patch whose delays count for more than my limit is refused before its first frame, whether I start with it or change to it.
10. A change that's refused, or that's to the patch already playing, alters no pixel and no knob, whenever and however often I make it.
11. Pictures that no delay can show any more are given back, so memory doesn't grow with the number of changes, however many delays I drop each time.
12. At 1920×1080, an edit to one number in the live set fits, with its next frame, in a 60th of a second. Long delays don't make a change noticeably slower, and dropping or shortening many is no more noticeable than doing so to one long one. A patch with very many moves may take longer.

## Other rules
**Patches**
- A name starts with an ASCII letter, has only letters, digits and `_`, and can't be a wave's.
- A missing module is refused even in a part of the patch that the screen doesn't show.
- A sweep's ends are exactly two dots apart, so `k:0...5` is refused. Each end of a `frames` sweep is written as a fixed `frames` is, so `0` and `2.0` are bad lines.
- A sweep's control reaches the screen if its module does, even if the sweep's ends are the same.
- A speed, and each end of its sweep, is kept to the nearest 2^32nd of a cycle, and the other settings but `frames` to the nearest 65,536th. A swept setting rounds toward its first end.
- `multiply` and `mix` round down, so fading feedback reaches black.

**Knobs**
- A knob's place is kept in 65,536ths of a level, rounded toward where its move began, and the next move takes over from that place. Its level, as shown and as read, only changes when that place reaches another whole level.
- Moves on the same frame happen in the order they're listed, and a turn by hand comes after them.
- Only a turn by hand can be a repeat, and it can repeat a glide that either it or a move began. A patch's own move always sets off afresh. After a change, the turns since the last frame are judged again, against the glide that the jump and the new moves leave.

**Waves**
- A wave's running total is kept in 2^32nds of a cycle, and two waves are only in step if theirs agree to that. Each frame uses it to the nearest 65,536th, with a half going up.
- A change of speed never makes a wave jump. It affects the step to the next frame.
- A wave with a positive speed travels toward the start of its axis. A square starts its cycle at 255, and the other waves at 0.

**Delays**
- A delay blends the four pixels around each place, so with no zoom, turn or move it's an exact copy.
- A delay is still if both ends of its zoom are 1, and both ends of its turn and its moves are 0, as they're kept. So `zoom=1.000001` is still, but `turn=360` isn't, and nor is a sweep that's parked at 1.
- What a change drops or shortens stays forgotten when the next puts it back, even with no frame between them. That includes a dropped knob's turns by hand.

**The size limit**
- Two modules that are worked out in the same way from the same signals count as one delayed signal. Each delay's output is a signal of its own.
- A still delay counts at the rate of its fastest channel, even if only a slower one is used.
- A limit below 0 refuses every patch.

**The demo**
- It stops if its patch can't be played at the start. Once it's playing, a complaint stays on the bottom row until the file can be played again.
- It doesn't watch a patch that came down a pipe.
- When its output is closed, it says so on standard error and exits with 1.
- A picture that `--width` or `--height` makes too large for the terminal is cut from its first frame. A terminal of one row shows none of it.
