# vidsynth
vidsynth is a video feedback synthesizer, written as a Stet package. It mixes waves and feeds the screen back into itself, which turns a few lines of text into moving tunnels, stripes and spirals. It's for live visual artists, and for programmers who build tools for them. It can draw 1920×1080 at 60 frames a second, and you can turn its knobs and edit what it's playing without stopping the show.

You describe a picture with a *patch*, which is a list of *modules* that are wired together by name. Each module makes a color at every pixel, and the one named `screen` is shown.

## Play a patch
The demo plays a patch in any terminal that has 24-bit color. Run these in this folder:

    stet build demo/main.stet -o tmp/demo
    tmp/demo play demo/patches/tunnel.patch

It plays until you press Ctrl-C or its output is closed. It reads the file five times a second, so you can edit the patch as you watch. If the file is missing, unreadable or refused, the demo says why on the bottom row and plays on. There are more patches in demo/patches.

The picture keeps its size when the terminal is resized. If it doesn't fit, you see its middle, above a free bottom row, and an odd pixel is cut from the right or the bottom. Output that isn't to a terminal is never cut.

The demo can also record a patch, or time it:

    tmp/demo record demo/patches/spiral.patch --frames 60 > tmp/spiral.ppm
    tmp/demo time demo/patches/stripes.patch --width 1920 --height 1080

`record` writes one PPM picture after another, which video tools can read from a pipe. `time` prints how often each module changes, and the frames a second. Both draw 600 frames, and `--frames` sets another number for them or for `play`.

## Draw frames from a program
Make a project, and add the package to it by the path of this folder:

```sh
stet new show tool empty
cd show
stet add PATH/TO/vidsynth toys/vidsynth
```

Put this in src/main.stet:

```stet
import toys/vidsynth { Synth }

const tunnel = """
  depth  = knob 100
  r      = ramp radius
  rim    = compare r 120
  ink    = sine speed=0.02 phase=#0055aa
  echo   = delay screen zoom=depth:0.98..0.8 turn=3
  screen = mix echo ink rim
  at 30 turn depth to 255 over 60
  """

fn main() {
  var synth = Synth.new(vidsynth.parse(tunnel), 320, 180)
  for _ in 0..40 { _ = synth.next_frame() }
  Console.print("{synth.next_frame().pixel(160, 45)}")

  // You can turn a knob, or change the patch, between any two frames.
  synth.turn("depth", 0, over: 30)
  synth.change(vidsynth.parse(tunnel.replace("turn=3", "turn=-3")))
  frame = synth.next_frame()
  Console.print("{frame.width}x{frame.height} pixels in {frame.rgba.size} bytes")
}
```

Then `stet run` prints this. For full speed, use `stet build`, which optimizes.

```text
Color { red: 174, green: 0, blue: 170 }
320x180 pixels in 230400 bytes
```

| Call | What it does |
|-|-|
| `parse(text)` | Reads a patch, or fails with the number of a bad line. You can also build a `Patch` as data, from the types in patch.stet. |
| `Synth.new(patch, width, height, limit)` | Checks and optimizes a patch, or fails with a `Problem`. A side is 1 to 16,384 pixels. `limit` is how many bytes the patch's delays may count for, and is 8 GiB if you leave it out. |
| `next_frame()` | Returns the next `Frame`, whose `rgba` has red, green, blue and 255 for each pixel, from the top line down. Time is counted in frames, so you set the pace. Asking a frame for a pixel that's off its edge panics. |
| `draw_next_frame(edit rgba)` | Draws the frame into your own buffer instead, and writes every byte of it. A buffer of the wrong size panics. |
| `change(patch)` | Draws the next frame from another patch. If that's refused, it fails with a `Problem`, and the old patch plays on. |
| `turn(name, to, over)` | Glides a knob to a level over that many frames, starting with the next. A turn with the same `to` and `over` as the glide under way changes nothing, so a slider can send one on every frame. |
| `knob(name)` | Returns the level that a knob will have in the next frame. |
| `rate(name)` | Says whether a module can change per `:frame`, `:line` or `:pixel`. |

## Patches
Each line is either `NAME = MODULE` or a knob's move. The lines can be in any order, and `//` starts a comment.

What a module sends down its wire is a *signal*. It has three *channels*, which are red, green and blue, and each has a level from 0 to 255. Modules work on each channel separately unless the table says otherwise. An input (A, B or C) is a module's name, a gray such as `128`, or a color such as `#ff8000`.

| Module | Its output |
|-|-|
| `A` | A, under another name |
| `knob 128` | A gray that starts at that level |
| `ramp across`, `down`, `radius` or `angle` | 0 to 255: left to right, top to bottom, center to corner, or clockwise from three o'clock |
| `sine`, `triangle`, `saw` or `square` | A wave. `across=`, `down=`, `rings=` and `arms=` give its cycles along those four ramps, and `speed=` its cycles per frame. `phase=A` shifts it by 256ths of a cycle. |
| `add A B`, `subtract A B` | The sum or A - B, stopping at 255 and 0 |
| `multiply A B` | A × B / 255 |
| `lighten A B`, `darken A B`, `difference A B` | The greater, the lesser, or the gap between them |
| `compare A B` | 255 where A > B, and 0 elsewhere |
| `key A B C` | White where all of A's channels are within C of B's, and black elsewhere |
| `mix A B C` | A where C is 0, fading to B where it's 255 |
| `rgb A B C` | A's red, B's green and C's blue |
| `red A`, `green A`, `blue A` | That channel, as a gray |
| `delay A` | A as it was `frames=` ago (1 by default), moved by `right=` and `down=` screens, and then magnified by `zoom=` and turned clockwise by `turn=` degrees. It's black beyond its edges, and until there's a frame that old. |

**Moves.** `at 30 turn depth to 255 over 60` sets the knob `depth` off on frame 30, and it arrives on frame 90. Without `over`, it jumps. The first frame is 0.

**Rates.** A signal's *rate* is how often it can change. A knob is *per frame*, `ramp down` is *per line*, and the other ramps are *per pixel*. Each channel has its own rate, which follows from its inputs, and a module is as fast as its fastest channel. A signal that's per frame or per line is *slow*, and costs very little.

**Settings and sweeps.** Every option but `phase` is a *setting*, which takes a number or a *sweep*. The sweep `zoom=depth:0.9..1.1` goes from the first number to the second as the brightest channel of its *control*, `depth`, goes from 0 to 255. A control has to be per frame, and it may come from a delay. A zoom is from 1/256 to 256, `frames` is a whole number from 1 up, and the others are within ±32,767.

**Stripes.** At column x, a wave has gone `across` × x ÷ width cycles, and at line y, `down` × y ÷ height. Both count from 0. Each is rounded up to a 2^32nd of a cycle, so a pixel that's exactly on an edge belongs to what starts there. Settings are kept in 65,536ths, so stripes repeat exactly when the setting, as it's kept, gives a whole number of pixels. Halves and quarters are kept exactly, but 19.2 isn't.

**Loops.** A loop has to pass through a delay's input A. Any other is refused, even one through a delay's own setting, and its modules are named.

**Still delays.** A delay that never zooms, turns or moves is *still*, even if its `frames` is swept. Each of its channels has the rate of that channel of A, and a loop through still delays is as slow as its other inputs allow. Any other delay is *moving*, and is per pixel.

**Swept lengths.** With `frames=lag:2..30`, the age of what a delay shows follows `lag` on the very frame that it moves. It's rounded toward the first end, so two frames are never blended, and the ends can be in either order. The delay always holds as many pictures as the greater end, so turning it up shows the older ones at once. That end is its length for the size limit, and in a change. demo/patches/lagging_tunnel.patch has such a knob.

**The size limit.** A module *reaches the screen* if any chain of inputs and settings leads there, whichever channels are used. Only delays that reach the screen are recorded, or count toward the limit. Each different delayed signal counts 4 bytes a pixel for each frame of its longest per-pixel delay. Its longest slow delay counts 4 bytes a frame, times the height if it's per line. If the total passes the limit, the patch is refused with `:too_large(limit)`. The limit isn't a cap on the whole program's memory.

## Changing the patch
After a change, the frame count goes on, and the rates are those of a fresh start. Changes with no frame between them act one after the other.

A knob, wave or delay is *kept* if the new patch has one of the same kind and name. The four shapes of wave are one kind. But a wave or delay that didn't reach the screen in the old patch starts as new, and so does a delay with any channel that's slower than it was. A wave's *running total* is how far its speed has carried it so far.

| | If it's kept | If it's new |
|-|-|-|
| Knob | It keeps its place, level and glide, or jumps to its starting level if that was edited. | It's at its starting level. |
| Wave | It keeps its running total. | Its total is the number of frames drawn times its speed, or the first end of its sweep. |
| Delay | It goes on showing the pictures that it holds, each at its own age, with its new zoom, turn and moves. If it's shortened it forgets the older ones, and if it's lengthened it's black for the ages that it didn't hold. | It's black until its own pictures are old enough. |

Only the new patch's moves set off, and those whose frames have passed are skipped. Turns by hand since the last frame still count, and come after any jump and the next frame's moves.

A change is refused if a fresh start at the same size and limit would be. It can also be too large where a fresh start isn't, since waves that are written alike only count as one signal if their running totals are at the same place in the cycle. The same goes for the signals that are made from them. A change to the patch already playing is never refused.

The limit doesn't count the old pictures that kept delays hold. Nor does it count the colors that a kept delay holds after its input has turned gray, so delays of its channels can take more than is counted.

## What's proved, and what's only tested
The main promise is that the optimized patch gives exactly the pixels that you'd get by working out every module at every pixel. Parts of that are proved, but the whole is only tested.

Stet proves these for every call that doesn't panic:
- Adding, subtracting, mixing and the like give each pixel the answer for its own inputs. So an overflow stops at white or black, and never spills into a neighbor.
- Sharing and simplifying the work of those modules changes no level.
- A patch with a loop that passes through no delay's input A is refused.
- Once a patch has drawn a frame that's old enough, looking up a delay's age finds the finished frame of exactly that age.
- Each of a patch's moves starts on its frame. A glide stays between its ends, never turns back, and arrives on time unless another takes over.
- A change that's refused, or that's to the patch already playing, alters nothing.
- At the start, a properly wired patch is refused as too large exactly when the delays that were counted pass the limit.

The optimizer itself isn't proved. Its schedule of work is checked whenever you start or change a patch, and one that failed would panic. That check is proved against a description of each step.

The rest is only tested, mostly by comparing random patches and edits with a slow, plain synthesizer. That includes how the proved parts are joined up, and that a good patch is accepted. It also includes reading patches from text, drawing the ramps, waves and zooms, finding which delays count toward the limit, what waves and delays keep in a change, giving memory back, and the demo. The speeds were measured by hand.

[DETAILS.md](DETAILS.md) says where each proof stops, and covers speed and memory. [NOTES.md](NOTES.md) has the finer rules, such as how things are rounded.
