# vidsynth
A video feedback synthesizer, as a Stet package. You give it a patch of ramps, oscillators, comparators, keys, mixers and zooming frame delays, with timed knob moves, and it returns color frames.

## Try it
    stet build demo/main.stet -o tmp/demo
    tmp/demo play demo/patches/tunnel.patch
    tmp/demo play demo/patches/lagging_tunnel.patch
    tmp/demo record demo/patches/spiral.patch --frames 60 > tmp/spiral.ppm
    tmp/demo time demo/patches/stripes.patch --width 1920 --height 1080

`play` needs a terminal with 24-bit color, and goes on until you stop it or its output is closed. `record` and `time` draw 600 frames, and `--frames` sets the number for all three. `play` reads the patch file five times a second, so you can edit it as it plays. If the file is missing, unreadable or refused, it says why on the bottom row and plays on. The picture keeps its size when the terminal is resized. If it doesn't fit, you see its middle, above a free bottom row, and an odd pixel is cut from the right or the bottom. Output that isn't to a terminal is never cut.

`record` writes one PPM picture after another, which video tools can read from a pipe. `time` prints each module's rate, and the frames a second. lagging_tunnel.patch is the tunnel with a knob `lag`, which sweeps its echo from 2 to 12 frames.

## Use it
Add it with `stet add PATH/TO/vidsynth toys/vidsynth`.

```stet
import toys/vidsynth { Synth }

const tunnel = """
  depth  = knob 100
  r      = ramp radius
  rim    = compare r 120
  ink    = sine speed=0.02 phase=#0055aa
  echo   = delay screen zoom=depth:0.98..0.8 turn=3
  screen = mix echo ink rim
  at 30 turn depth to 255 over 60
  """

fn main() {
  var synth = Synth.new(vidsynth.parse(tunnel), 640, 360)
  for _ in 0..120 {
    frame = synth.next_frame()  // frame.rgba has four bytes for each pixel.
    Console.print("{frame.pixel(320, 90)}")
  }

  synth.turn("depth", 0, over: 30)  // A knob can also be turned as the patch plays.
  synth.change(vidsynth.parse(tunnel.replace("turn=3", "turn=-3")))  // And the patch can change.
}
```

| Call | What it does |
|-|-|
| `parse(text)` | Reads a patch, or fails with the number of a bad line. You can also build a `Patch` as data, from the types in patch.stet, where a delay's `frames` is `:fixed(2)` or `:swept(:wire("lag"), 2, 30)`. |
| `Synth.new(patch, width, height, limit)` | Checks and optimizes a patch, or fails with a `Problem`. A side is 1 to 16,384 pixels. `limit` is the size limit in bytes, and is 8 GiB if you leave it out. |
| `next_frame()` | Returns the next `Frame`. Time is counted in frames, so the caller sets the pace. |
| `draw_next_frame(edit rgba)` | Draws it into your own buffer instead, and writes every byte of that. |
| `change(patch)` | Draws the next frame from another patch, or fails with a `Problem`, as a fresh start at the same size and limit would. Waves that are out of step can also make it too large. The old patch then plays on. |
| `turn(name, to, over)`, `knob(name)` | Moves a knob, starting with the next frame, or reads it. A turn with the same `to` and `over` as the glide under way changes nothing, so a slider can send one on every frame. |
| `rate(name)` | Says whether a module changes per `:frame`, `:line` or `:pixel`. |

## Patches
Each line is `NAME = MODULE` or a move, in any order, and `//` starts a comment. The module named `screen` is shown. Every wire carries red, green and blue, each from 0 to 255, and modules work on each channel separately unless the table says otherwise. An input (A, B or C) is a module's name, a gray such as `128`, or a color such as `#ff8000`.

| Module | Its output |
|-|-|
| `A` | A, under another name |
| `knob 128` | A gray that starts at that level |
| `ramp across`, `down`, `radius` or `angle` | 0 to 255: left to right, top to bottom, center to corner, or clockwise from three o'clock |
| `sine`, `triangle`, `saw` or `square` | A wave. `across=`, `down=`, `rings=` and `arms=` give its cycles along those four ramps, and `speed=` its cycles per frame. `phase=A` shifts it by 256ths of a cycle. |
| `add A B`, `subtract A B` | The sum or A - B, stopping at 255 and 0 |
| `multiply A B` | A × B / 255 |
| `lighten A B`, `darken A B`, `difference A B` | The greater, the lesser, or the gap between them |
| `compare A B` | 255 where A > B, and 0 elsewhere |
| `key A B C` | White where all of A's channels are within C of B's, and black elsewhere |
| `mix A B C` | A where C is 0, fading to B where it's 255 |
| `rgb A B C` | A's red, B's green and C's blue |
| `red A`, `green A`, `blue A` | That channel, as a gray |
| `delay A` | A as it was `frames=` ago (1 by default), moved by `right=` and `down=` screens, and then magnified by `zoom=` and turned clockwise by `turn=` degrees. It's black beyond its edges, and until there's a frame that old. |

- **Settings.** Every option but `phase` takes a number, or a sweep such as `zoom=depth:0.9..1.1`, which goes from the first number to the second as the brightest channel of `depth` goes from 0 to 255. That control has to be a per-frame signal, which may come from a delay, or close a loop through one. A zoom is from 1/256 to 256, `frames` is a whole number from 1 up, and the others are within ±32,767.
- **Stripes.** At column x, a wave has gone `across` × x ÷ width cycles, and at line y, `down` × y ÷ height. Both count from 0. Each is rounded up to a 2^32nd of a cycle, so a pixel that's exactly on an edge belongs to what starts there. Settings are kept in 65,536ths, so stripes repeat exactly when the setting, as it's kept, gives a whole number of pixels.
- **Swept lengths.** With `frames=lag:2..30`, the age follows `lag` on the very frame that it moves. It's rounded toward the first end, so two frames are never blended. The ends can be in either order. The delay always holds as many pictures as the greater end, so turning it up shows the older ones at once. That end is its length for the size limit, and in a change.
- **Still delays.** A delay that never zooms, turns or moves is still, even if its `frames` is swept, and each of its channels has the rate of that channel of A. A loop through still delays is as slow as its other inputs allow. Any other delay is per pixel.
- **Moves.** `at 30 turn depth to 255 over 60` sets off on frame 30 and arrives on frame 90. Without `over`, it jumps. The first frame is 0.
- **Loops.** A loop has to pass through a delay's input A. Any other is refused, and its modules are named.
- **Reach.** A module reaches the screen if any chain of inputs and settings leads there, whichever channels are used.
- **Size.** Only delays that reach the screen count. Each different delayed signal counts 4 bytes a pixel for each frame of its longest per-pixel delay. Its longest slow delay counts 4 bytes a frame, times the height if it's per line. If the total passes the limit, the patch is refused with `:too_large(limit)`.

## Changing the patch
The frame count goes on, and the rates are those of a fresh start. Changes with no frame between them act one after the other.

A knob, wave or delay is kept if the new patch has one of the same kind and name. The four shapes of wave are one kind. But a wave or delay that didn't reach the screen in the old patch starts as new, and so does a delay with any channel that's slower than it was.

| | If it's kept | If it's new |
|-|-|-|
| Knob | It keeps its place, level and glide, or jumps to its starting level if that was edited. | It's at its starting level. |
| Wave | It keeps its running total. | Its total is the number of frames drawn times its speed, or the first end of its sweep. |
| Delay | It goes on showing the pictures that it holds, each at its own age, with its new zoom, turn and moves. If it's shortened it forgets the older ones, and if it's lengthened it's black for the ages that it didn't hold. | It's black until its own pictures are old enough. |

Waves that are written alike only count as one toward the size limit if their running totals are at the same place in the cycle, and so do the signals that are made from them. So a change can be too large where a fresh start isn't. The limit doesn't count the pictures or the colors that a kept delay holds, so delays of its channels can take more than is counted. A change to the patch already playing is never refused.

Only the new patch's moves set off, and those whose frames have passed are skipped. Turns by hand since the last frame still count, and come after any jump and the next frame's moves.

## Speed
Each channel of each module is classified by what it changes with. Per-frame and per-line signals are worked out before a frame's first line, and so are per-pixel ones that are the same on every line. Repeated and unused signals are dropped, but every channel of a delay that reaches the screen is recorded, since the next patch may show it.

The rest runs on all cores, in tiles of 8×8 dots, each of which is one 64-byte vector:
- Saturating sums and differences work on eight pixels in each 64-bit word, and on eight words at once. The other mixers use the vector's own lanes.
- A chain of modules on one per-pixel signal becomes a table of 256 levels, which is made once a frame.
- What a comparator, a key or a square wave hides across 16 tiles isn't worked out there.
- A zoom loads 8×8 pixels at once, and picks out those that 16 dots need with one shuffle.

`bench/run.sh` times four of the patches in demo/patches, of which live.patch is a set of 37 modules. These are frames a second with `draw_next_frame`, and the whole program's peak memory, on a shared 2.1 GHz Xeon with AVX-512. They vary by about a fifth from run to run.

| Patch | 1920×1080, one core | 1920×1080, four cores | 3840×2160, four cores |
|-|-|-|-|
| live | 115 | 330 in 139 MB | 77 in 541 MB |
| tunnel | 410 | 1,020 in 29 MB | 340 in 109 MB |
| spiral | 480 | 1,210 in 25 MB | 370 in 92 MB |
| stripes | 1,060 | 3,270 in 11 MB | 990 in 34 MB |

Without AVX-512, a frame takes two to four times as long. `next_frame` has to clear a new buffer, which adds about 0.2 ms at 1920×1080. A program that calls `cores.use_huge_pages()` gains up to a tenth at 3840×2160.

Each different signal that's delayed per pixel takes 3 bytes a pixel, or 1 if it's a gray, for as many frames as its own longest delay. It takes one more frame if that delay zooms, turns or moves. A still delay's slow channel takes just a byte for each frame, or for each line of each frame. That memory is taken as the frames are drawn. The size limit counts the delays by its own rule, and isn't a cap on the whole program: it leaves out that extra frame, and the border of 256 bytes or more that a picture has for every 8 lines, which matters on a very narrow screen.

A change copies no pictures. Each kept delay plays out what it holds while the new patch makes its own recordings, and each picture is given back once no delay can show it. What the delays forget in a change is given back at about 32 pictures a frame, however many delays there were. While the new patch's own delays fill, it's given back that much faster, so it can't build up. The program uses that memory again, though the system may still count it as the program's.

At 1920×1080, an edit to one number in the live set takes 0.4 ms, and with its next frame 2 to 4 ms on four cores or 7 ms on one. `bench/main.stet` times that with `--other`. Editing or shortening a delay of 1,035 frames takes under 1 ms. Each picture that was recorded since the last change adds about 60 ns, so a delay of 200,000 frames on a tiny screen adds 11 ms. Dropping 32 full delays of 30 frames takes under 2 ms with the next frame, and so does each frame after it. `slow/drops.sh` checks that against 5 ms.

A change takes longer if the patch has very many moves, by roughly 1 ms for every 10,000. With 20,000 moves, an edit to the live set takes 1 to 2 ms, and with 200,000 it takes 10 to 26 ms, which can be more than a frame.

A patch can cost more after a change than from a fresh start. Waves that are written alike but have different totals are worked out, and delayed, separately. Delays that now have the same input still hold their own pictures for a while. A delay that held colors stays in color for as long as it's kept, even if its input is now gray.

## What's proved
The promise is that you get the pixels of working out every module at every dot. It's proved in the pieces below, and each says where it stops. **That the pieces are joined up properly, from a patch to a frame, is only tested.** So is that a patch with nothing wrong in it is accepted.

Here a *signal* is one channel of a module's output, and a *slow* one is worked out once a frame or once a line. The *mixers* are `add`, `subtract`, `multiply`, `lighten`, `darken`, `difference`, `compare` and `mix`.

**Overflow and arithmetic**
- Every mixer gives each dot the answer for that dot's own inputs. So an overflow stops at white or black, and never spills into a neighbor. The same goes for keys, for looking a level up in a table, and for giving a wave its shape. The sine's own levels are only tested.
- The step that a wave takes from one column or line to the next puts each of them at exactly its share of the cycles, rounded up. That the drawing follows that step, and adds it to the rest of the phase, is only tested.
- Drawing a piece of the screen writes all four bytes of each of its pixels, whatever the buffer held, and no others. That the pieces cover the screen is only tested.
- Recording a piece, and playing it back through a still delay, keep each dot in its place. That it's black beyond a recording's edges is only tested.
- A zoom blends each dot from the four pixels that it's given, across and then down. Finding the right place and fetching its pixels are only tested.

**The shortcuts**
- Sharing and simplifying signals changes no level: each mixer, key, `rgb`, channel and plain wire has the levels in the table above, given its inputs. Working out the ramps and the waves, and applying a wave's or a delay's settings, are only tested.
- A signal that's treated as being only 0 or 255 never has another level.
- A signal that's worked out once a frame, a line or a column is the same at every dot that shares it, provided that the knobs, ramps, waves and slow delays that feed it only change along their own axes.
- A mixer is never worked out more often than its inputs together call for. That counts an input that makes no difference, as in `multiply x 0`. What `rate` reports is only tested.
- A picture that's recorded as a gray is gray at every dot.

**The plan for drawing a frame**
- The optimizer orders the work, makes tables, and skips what's hidden. It isn't proved. Instead its plan is checked whenever you start or change a patch, and one that failed would be a panic. It's only tested that none does.
- It's proved that a plan which passes shows and records the same levels as working out every signal at every dot, whatever is skipped. It also reads a still delay's oldest frame before recording over it.
- That proof is about a description of each step, in engine/traces.stet and engine/slow_work.stet. It's only tested that the code which draws follows that description as a whole.

**Feedback**
- A recording gets one frame for each that you draw, and only once that frame is finished. It keeps enough of them for each of its delays, at the greater end of a sweep. A frame that a moving delay reads is never recorded over.
- Once this patch has drawn a frame that's old enough, looking up a delay's age finds the finished frame of exactly that age, and never one from an earlier patch. That holds for moving, still and slow delays.
- A swept age goes its share of the way from the first end to the second, rounded toward the first. It never leaves those ends or overflows, however far apart they are. That it follows its control's brightest channel, on that very frame, is only tested.
- That a slow delay has the rate of its input is checked whenever you start or change a patch. That a loop gets the slowest rates it can is only tested.
- It's only tested that every delay which reaches the screen is recorded, is given its own input and age, and shows the frame that was looked up for it. So is sharing the screen among the cores.

**Loops**
- A patch with a loop is refused, at the start or in a change, unless the loop passes through a delay's input A. That includes a loop through a setting.
- If a patch is refused for a loop, the modules that are named really are such a loop. The search for one always ends.

**Knobs**
- Each move starts on its frame and on no other, from wherever its knob is, fraction included. Moves on the same frame happen in the order that they're listed.
- The knobs take one step for each frame that you ask for, after it's drawn.
- A glide goes steadily, stays between its ends, never turns back, and arrives after exactly its number of steps. The knob's level changes just when the glide reaches another whole level.
- A turn by hand that repeats the glide under way leaves that glide alone, so it can't delay it. Any other turn takes over from where the knob is. A repeat can still count if you change the patch before the next frame, as when you edit that knob's starting level.
- It's only tested that a knob's name finds the right knob, in `turn`, in `knob` and in a change, and that the picture uses its level.

**Changes**
- A change that's refused alters nothing at all. Nor does a change to the patch already playing, which is never refused. No change alters the frame count.
- A kept knob goes on with its glide, or jumps to its starting level if that was edited. A new knob is at its starting level. Then come the new patch's moves for the next frame, and then the turns by hand since the last.
- A wave is given the running total that was kept for it, or else the total that's on the beat. Which waves are kept, and that each then plays from its own total, are only tested.
- The search for what reaches the screen misses no module. That it finds no others is only tested.
- What a delay shows from an earlier patch is only tested: which delays are kept, that each old picture comes at exactly its age, and that its memory is given back, a little at a time.
- Apart from loops, it's only tested that a change is refused just when it should be. That includes the size limit, and how it counts waves that are out of step. So is that it has a fresh start's rates.

**Size**
- At the start, a properly wired patch is refused as too large exactly when the delays that were counted add up to more than the limit, however long they are. The refusal gives that limit.
- Finding which delays count, and at what rate, is only tested. So is that the limit is the one you gave, or else 8 GiB.

## What's only tested
- That the optimized patch gives exactly the pixels of tests/plain.stet, which works out every module at every dot. They're compared on random patches and sizes, and again in the optimized build, with its vectors and threads. The patches have three knobs, turns by hand, fixed and swept delays of up to 17 frames, zooms from all over their range, and gates that hide each other. Two frames in three are drawn into a buffer that starts with every bit wrong.
- That the same holds through random edits and whole new songs, with turns by hand, refusals, and several changes between two frames.
- That the demo takes up a saved file, complains about a bad one, plays until it's stopped, and fits the terminal after any resizes. The times in this file were measured by hand.
- That stripes of a whole number of pixels repeat exactly, on the whole screen.
- That a wave keeps to the speed that was written, and that a slider's repeated turns arrive on time.
- That mirroring a quarter of the screen's angles gives the rest. It's tried on every dot that a screen can have.
- That each channel has the rate that tests/plain_rates.stet gives it, and that a control is refused just when it's faster than per frame. These patches are thick with still delays, and their pixels are compared too.
- That slow signals stay out of the inner loop, and the reading of patches from text.

Indexes and sums that aren't proved are checked at run time, and the proofs are about calls that don't panic. Passing a buffer of the wrong size, or a pixel that's off the frame, panics.
