# vidsynth
A video feedback synthesizer, as a Stet package. You give it a patch of ramps, oscillators, comparators, keys, mixers and zooming frame delays, with timed knob moves, and it returns color frames.

## Try it
    stet build demo/main.stet -o tmp/demo
    tmp/demo play demo/patches/tunnel.patch
    tmp/demo play demo/patches/lagging_tunnel.patch
    tmp/demo record demo/patches/spiral.patch --frames 60 > tmp/spiral.ppm
    tmp/demo time demo/patches/stripes.patch --width 1920 --height 1080

`play` needs a terminal with 24-bit color. It reads the patch file five times a second, so you can edit it as it plays. If the file is missing, unreadable or refused, it says why on the bottom row and plays on. `record` writes one PPM picture after another, which video tools can read from a pipe. `time` prints each module's rate, and the frames a second. lagging_tunnel.patch is the tunnel with a knob `lag`, which sweeps its echo from 2 to 12 frames.

## Use it
Add it with `stet add PATH/TO/vidsynth toys/vidsynth`.

```stet
import toys/vidsynth { Synth }

const tunnel = """
  depth  = knob 100
  r      = ramp radius
  rim    = compare r 120
  ink    = sine speed=0.02 phase=#0055aa
  echo   = delay screen zoom=depth:0.98..0.8 turn=3
  screen = mix echo ink rim
  at 30 turn depth to 255 over 60
  """

fn main() {
  var synth = Synth.new(vidsynth.parse(tunnel), 640, 360)
  for _ in 0..120 {
    frame = synth.next_frame()  // frame.rgba has four bytes for each pixel.
    Console.print("{frame.pixel(320, 90)}")
  }

  synth.turn("depth", 0, over: 30)  // A knob can also be turned as the patch plays.
  synth.change(vidsynth.parse(tunnel.replace("turn=3", "turn=-3")))  // And the patch can change.
}
```

| Call | What it does |
|-|-|
| `parse(text)` | Reads a patch, or fails with the number of a bad line. You can also build a `Patch` as data, from the types in patch.stet, where a delay's `frames` is `:fixed(2)` or `:swept(:wire("lag"), 2, 30)`. |
| `Synth.new(patch, width, height, limit)` | Checks and optimizes a patch, or fails with a `Problem`. A side is 1 to 16,384 pixels. `limit` is the size limit in bytes, and is 8 GiB if you leave it out. |
| `next_frame()` | Returns the next `Frame`. Time is counted in frames, so the caller sets the pace. |
| `draw_next_frame(edit rgba)` | Draws it into your own buffer instead. |
| `change(patch)` | Draws the next frame from another patch, or fails with the `Problem` of a fresh start at the same size and limit. The old patch then plays on. |
| `turn(name, to, over)`, `knob(name)` | Moves a knob, starting with the next frame, or reads it. A turn with the same `to` and `over` as the glide under way changes nothing, so a slider can send one on every frame. |
| `rate(name)` | Says whether a module changes per `:frame`, `:line` or `:pixel`. |

## Patches
Each line is `NAME = MODULE` or a move, in any order, and `//` starts a comment. The module named `screen` is shown. Every wire carries red, green and blue, each from 0 to 255, and modules work on each channel separately unless the table says otherwise. An input (A, B or C) is a module's name, a gray such as `128`, or a color such as `#ff8000`.

| Module | Its output |
|-|-|
| `A` | A, under another name |
| `knob 128` | A gray that starts at that level |
| `ramp across`, `down`, `radius` or `angle` | 0 to 255: left to right, top to bottom, center to corner, or clockwise from three o'clock |
| `sine`, `triangle`, `saw` or `square` | A wave. `across=`, `down=`, `rings=` and `arms=` give its cycles along those four ramps, and `speed=` its cycles per frame. `phase=A` shifts it by 256ths of a cycle. |
| `add A B`, `subtract A B` | The sum or A - B, stopping at 255 and 0 |
| `multiply A B` | A × B / 255 |
| `lighten A B`, `darken A B`, `difference A B` | The greater, the lesser, or the gap between them |
| `compare A B` | 255 where A > B, and 0 elsewhere |
| `key A B C` | White where all of A's channels are within C of B's, and black elsewhere |
| `mix A B C` | A where C is 0, fading to B where it's 255 |
| `rgb A B C` | A's red, B's green and C's blue |
| `red A`, `green A`, `blue A` | That channel, as a gray |
| `delay A` | A as it was `frames=` ago (1 by default), moved by `right=` and `down=` screens, and then magnified by `zoom=` and turned clockwise by `turn=` degrees. It's black beyond its edges, and until there's a frame that old. |

- **Settings.** Every option but `phase` takes a number, or a sweep such as `zoom=depth:0.9..1.1`, which goes from the first number to the second as the brightest channel of `depth` goes from 0 to 255. That control has to be a per-frame signal, which may come from a delay, or close a loop through one. A zoom is from 1/256 to 256, `frames` is a whole number from 1 up, and the others are within ±32,767.
- **Swept lengths.** With `frames=lag:2..30`, the age follows `lag` on the very frame that it moves. It's rounded toward the first end, so two frames are never blended. The ends can be in either order. The delay always holds as many pictures as the greater end, so turning it up shows the older ones at once. That end is its length for the size limit, and in a change.
- **Still delays.** A delay that never zooms, turns or moves is still, even if its `frames` is swept, and each of its channels has the rate of that channel of A. A loop through still delays is as slow as its other inputs allow. Any other delay is per pixel.
- **Moves.** `at 30 turn depth to 255 over 60` sets off on frame 30 and arrives on frame 90. Without `over`, it jumps. The first frame is 0.
- **Loops.** A loop has to pass through a delay's input A. Any other is refused, and its modules are named.
- **Reach.** A module reaches the screen if any chain of inputs and settings leads there, whichever channels are used.
- **Size.** Only delays that reach the screen count. Each different delayed signal counts 4 bytes a pixel for each frame of its longest per-pixel delay. Its longest slow delay counts 4 bytes a frame, times the height if it's per line. If the total passes the limit, the patch is refused with `:too_large(limit)`.

## Changing the patch
The frame count goes on, and the rates are those of a fresh start. Changes with no frame between them act one after the other.

A knob, wave or delay is kept if the new patch has one of the same kind and name. The four shapes of wave are one kind. But a wave or delay that didn't reach the screen in the old patch starts as new, and so does a delay with any channel that's slower than it was.

| | If it's kept | If it's new |
|-|-|-|
| Knob | It keeps its place, level and glide, or jumps to its starting level if that was edited. | It's at its starting level. |
| Wave | It keeps its running total. | Its total is the number of frames drawn times its speed, or the first end of its sweep. |
| Delay | It goes on showing the pictures that it holds, each at its own age, with its new zoom, turn and moves. If it's shortened it forgets the older ones, and if it's lengthened it's black for the ages that it didn't hold. | It's black until its own pictures are old enough. |

Only the new patch's moves set off, and those whose frames have passed are skipped. Turns by hand since the last frame still count, and come after any jump and the next frame's moves.

## Speed
Each channel of each module is classified by what it changes with. Per-frame and per-line signals are worked out before a frame's first line, and so are per-pixel ones that are the same on every line. Repeated and unused signals are dropped, but every channel of a delay that reaches the screen is recorded, since the next patch may show it.

The rest runs on all cores, in tiles of 8×8 dots, each of which is one 64-byte vector:
- Saturating sums and differences work on eight pixels in each 64-bit word, and on eight words at once. The other mixers use the vector's own lanes.
- A chain of modules on one per-pixel signal becomes a table of 256 levels, which is made once a frame.
- What a comparator, a key or a square wave hides across 16 tiles isn't worked out there.
- A zoom loads 8×8 pixels at once, and picks out those that 16 dots need with one shuffle.

`bench/run.sh` times four of the patches in demo/patches, of which live.patch is a set of 37 modules. These are frames a second with `draw_next_frame`, and the whole program's peak memory, on a shared 2.1 GHz Xeon with AVX-512. They vary by about a fifth from run to run.

| Patch | 1920×1080, one core | 1920×1080, four cores | 3840×2160, four cores |
|-|-|-|-|
| live | 115 | 330 in 139 MB | 77 in 541 MB |
| tunnel | 410 | 1,020 in 29 MB | 340 in 109 MB |
| spiral | 480 | 1,210 in 25 MB | 370 in 92 MB |
| stripes | 1,060 | 3,270 in 11 MB | 990 in 34 MB |

Without AVX-512, a frame takes two to four times as long. `next_frame` has to clear a new buffer, which adds about 0.2 ms at 1920×1080. A program that calls `cores.use_huge_pages()` gains up to a tenth at 3840×2160.

Each different signal that's delayed per pixel takes 3 bytes a pixel, or 1 if it's a gray, for as many frames as its own longest delay. It takes one more frame if that delay zooms, turns or moves. A still delay's slow channel takes just a byte for each frame, or for each line of each frame. That memory is taken as the frames are drawn. The size limit counts the delays by its own rule, and isn't a cap on the whole program: it leaves out that extra frame, and the border of 256 bytes or more that a picture has for every 8 lines, which matters on a very narrow screen.

A change copies no pictures. Each kept delay plays out what it holds while the new patch makes its own recordings, and each picture is given back once no delay can show it. What a long delay forgets is given back at 32 pictures a frame. The program uses that memory again, though the system may still count it as the program's.

At 1920×1080, an edit to one number in the live set takes 0.4 ms, and with its next frame 2 to 4 ms on four cores or 7 ms on one. `bench/main.stet` times that with `--other`. Editing or shortening a delay of 1,035 frames takes under 1 ms. Each picture that was recorded since the last change adds about 60 ns, so a delay of 200,000 frames on a tiny screen adds 11 ms.

A patch can cost more after a change than from a fresh start. Waves that are written alike but have different totals are worked out, and delayed, separately. Delays that now have the same input still hold their own pictures for a while. A delay that held colors stays in color for as long as it's kept, even if its input is now gray.

## What's proved
The promise that you get the pixels of working out every module at every dot is proved in the pieces below. Each says where it stops. The whole, from a patch to a frame, is only tested, and so is that a patch with nothing wrong in it is accepted.

**Overflow and arithmetic**
- Every mixer gives each dot the answer for its own inputs alone, both in a slow signal's row and in a run of tiles. So an overflow stops at white or black, and never spills into a neighbor. The same goes for keys, tables, and turning a phase into a wave. The sine's own levels are only tested.
- Showing a run of tiles writes all four bytes of each of its pixels, whatever the buffer held, and no others. Recording a run, and playing it back through a still delay, keep each dot in its place. That the runs cover the screen, and that the edges of a recording stay black, are only tested.
- A zoom blends each dot from its own four pixels and its own place, across and then down. Finding that place and fetching those pixels are only tested.

**The shortcuts**
- Sharing and simplifying signals changes no level: each mixer, key, `rgb`, channel and plain wire has the levels in the table above, given its inputs. Working out the ramps and the oscillators, and applying their settings and a delay's, are only tested.
- A signal that's treated as only ever 0 or 255 is.
- A signal that's worked out once a frame, a line or a column is the same at every dot that shares it, provided that the knobs, ramps, phases and slow delays only change along their own axes. A mixer's signal is never in a faster class than its fastest input, though that input may make no difference, as in `multiply x 0`. What `rate` reports is only tested.
- A color that's recorded in one plane is gray at every dot.

**The schedule, which is checked on every `Synth.new`**
- The planner that reuses rows, skips what a gate hides, makes tables and orders the steps isn't proved. Each schedule that it makes is audited instead, and one that failed would be a panic. It's only tested that none does.
- It's proved that a schedule which passes shows and records the same levels as working out every signal, at every dot, whichever skips are taken and whatever was left in the rows. That includes reading each tile of a still delay's oldest frame before it's recorded over.
- That proof is about a description of what each step does, in engine/traces.stet and engine/slow_work.stet. The loops for the mixers, keys, waves, tables and gates are proved above, but it's only tested that the player and the painter follow the description as a whole.

**Feedback**
- A signal's store is given one frame for each that's drawn from its patch, and only once that's finished. It keeps enough of them for the greater end of each of its delays, and never records over a frame that a moving delay reads.
- A swept age goes its share of the way from the first end to the second, rounded toward the first. It never leaves those ends or overflows, however far apart they are. That it's given its control's brightest channel in this very frame is only tested.
- A moving delay is handed this patch's finished frame of exactly its age, whenever this patch has drawn one that old. Until then it's handed a picture from an earlier patch, or none. A still one isn't given an earlier patch's picture after that either. Looking up a still one's age finds that frame, or black. Where that's the frame being recorded over, it starts out as the oldest, and recording a run leaves its other tiles alone.
- A slow delay's store is given one row for each frame that's finished, and keeps enough of them. The delay shows the row of exactly its age if this patch has drawn it, or else one from an earlier patch, or black. That it has the same rate as the signal that it records is checked on every `Synth.new`, and that a loop gets the slowest rates it can is only tested.
- It's only tested that each delay in a patch gets its own age, picture and output, that the painter looks up its own frame, that each core is given the right bands, and that no delay which reaches the screen is dropped.

**Loops**
- A patch, at the start or in a change, is refused if it has a loop through any sockets but delays' pictures, settings included. If it's refused for a loop, the modules that are named are such a loop, so one through a delay is never the reason. The search always ends.

**Knobs**
- Each move starts on its frame and on no other, from wherever its knob is, fraction included, and moves on the same frame happen in the order that they're listed. The knobs take one step for each frame that you ask for, after it's drawn.
- A glide goes steadily, stays between its ends, never turns back, and arrives after exactly its number of steps. Its level changes just when its place reaches another whole level.
- A turn by hand that repeats the glide under way changes nothing, so it can't delay it. Any other takes over from the knob's place and level.
- It's only tested that each name has a knob of its own, that `turn` and `knob` reach it, and that its level is copied into its signal.

**Changes**
- A change that's refused, or that's to the patch already playing, alters nothing at all, and the second kind is never refused. No change alters the frame count.
- A kept knob goes on from its glide, or from its edited starting level, and a new one from its own. The new patch's moves for the next frame then set off, and then the kept turns by hand. Matching knobs by name is only tested.
- The total that's worked out for a wave is the one that was handed on, or else the one on the beat. Which totals are handed on, and that the wave then plays from its own, are only tested.
- The search for what reaches the screen misses no module. That it finds no others is only tested.
- Which delays are kept, that each shows its old pictures at exactly their ages, and that they're given back are only tested. So is that a change is refused for just the reasons of a fresh start, loops apart, and has its rates.

**Size**
- At the start, a patch that's wired properly is refused as too large exactly when the longest delays that were found for its signals add up to more than the limit, however long they are, and the refusal has that limit. Finding those delays and their rates is only tested, and so is that `Synth.new` hands on your limit, or else 8 GiB.

## What's only tested
- That the optimized patch gives exactly the pixels of tests/plain.stet, which works out every module at every dot. They're compared on random patches and sizes, and again in the optimized build, with its vectors and threads. The patches have three knobs, turns by hand, fixed and swept delays of up to 17 frames, zooms from all over their range, and gates that hide each other. Two frames in three are drawn into a buffer that starts with every bit wrong.
- That the same holds through random edits and whole new songs, with turns by hand, refusals, and several changes between two frames.
- That the demo takes up a saved file, and complains about a bad one. The times in this file were measured by hand.
- That a wave keeps to the speed that was written, and that a slider's repeated turns arrive on time.
- That mirroring a quarter of the screen's angles gives the rest. It's tried on every dot that a screen can have.
- That each channel has the rate that tests/plain_rates.stet gives it, and that a control is refused just when it's faster than per frame. These patches are thick with still delays, and their pixels are compared too.
- That slow signals stay out of the inner loop, and the reading of patches from text.

Indexes and sums that aren't proved are checked at run time, and the proofs are about calls that don't panic. Passing a buffer of the wrong size, or a pixel that's off the frame, panics.
