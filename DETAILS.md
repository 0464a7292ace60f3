# Speed, memory and proofs
This page has the finer points. It uses the words that [README.md](README.md) explains, except that here a *signal* is just one channel of a module's output. A *dot* is a pixel's place on the screen.

## Speed
Each channel of each module is classified by what it changes with. Per-frame and per-line signals are worked out before a frame's first line, and so are per-pixel ones that are the same on every line. Repeated and unused signals are dropped, but every channel of a delay that reaches the screen is recorded, since the next patch may show it.

The rest runs on all cores, in tiles of 8×8 dots, each of which is one 64-byte vector:
- Saturating sums and differences work on eight pixels in each 64-bit word, and on eight words at once. The other mixers use the vector's own lanes.
- A chain of modules on one per-pixel signal becomes a table of 256 levels, which is made once a frame.
- What a comparator, a key or a square wave hides across 16 tiles isn't worked out there.
- A zoom loads 8×8 pixels at once, and picks out those that 16 dots need with one shuffle.

`bench/run.sh` times four of the patches in demo/patches, of which live.patch is a set of 37 modules. These are frames a second with `draw_next_frame`, and the whole program's peak memory, on a shared 2.1 GHz Xeon with AVX-512. They vary by about a fifth from run to run.

| Patch | 1920×1080, one core | 1920×1080, four cores | 3840×2160, four cores |
|-|-|-|-|
| live | 115 | 330 in 139 MB | 77 in 541 MB |
| tunnel | 410 | 1,020 in 29 MB | 340 in 109 MB |
| spiral | 480 | 1,210 in 25 MB | 370 in 92 MB |
| stripes | 1,060 | 3,270 in 11 MB | 990 in 34 MB |

Without AVX-512, a frame takes two to four times as long. `next_frame` has to clear a new buffer, which adds about 0.2 ms at 1920×1080. A program that calls `cores.use_huge_pages()` gains up to a tenth at 3840×2160.

## Memory
Each different color that's delayed per pixel takes 3 bytes a pixel, or 1 if it's a gray, for as many frames as its own longest delay. It takes one more frame if that delay zooms, turns or moves. A still delay's slow channel takes just a byte for each frame, or for each line of each frame. That memory is taken as the frames are drawn. The size limit counts the delays by its own rule, and isn't a cap on the whole program: it leaves out that extra frame, and the border of 256 bytes or more that a picture has for every 8 lines, which matters on a very narrow screen.

A change copies no pictures. Each kept delay plays out what it holds while the new patch makes its own recordings, and each picture is given back once no delay can show it. What the delays forget in a change is given back at about 32 pictures a frame, however many delays there were. While the new patch's own delays fill, it's given back that much faster, so it can't build up. The program uses that memory again, though the system may still count it as the program's.

## What a change costs
At 1920×1080, an edit to one number in the live set takes 0.4 ms, and with its next frame 2 to 4 ms on four cores or 7 ms on one. `bench/main.stet` times that with `--other`. Editing or shortening a delay of 1,035 frames takes under 1 ms. Each picture that was recorded since the last change adds about 60 ns, so a delay of 200,000 frames on a tiny screen adds 11 ms. Dropping 32 full delays of 30 frames takes under 2 ms with the next frame, and so does each frame after it. `slow/drops.sh` checks that against 5 ms.

A change takes longer if the patch has very many moves, by roughly 1 ms for every 10,000. With 20,000 moves, an edit to the live set takes 1 to 2 ms, and with 200,000 it takes 10 to 26 ms, which can be more than a frame.

A patch can cost more after a change than from a fresh start. Waves that are written alike but have different totals are worked out, and delayed, separately. Delays that now have the same input still hold their own pictures for a while. A delay that held colors stays in color for as long as it's kept, even if its input is now gray.

## Where each proof stops
The proofs are about calls that don't panic. Indexes and sums that aren't proved are checked as the program runs. The *mixers* are `add`, `subtract`, `multiply`, `lighten`, `darken`, `difference`, `compare` and `mix`.

### Arithmetic
| Proved | Only tested |
|-|-|
| Every mixer gives each dot the answer for that dot's own inputs. So do keys, looking a level up in a table, and giving a wave its shape. | The sine's own levels |
| The step that a wave takes from one column or line to the next puts each at exactly its share of the cycles, rounded up. | That the drawing follows that step, and adds it to the rest of the phase |
| Drawing a piece of the screen writes all four bytes of each of its pixels, whatever the buffer held, and no others. | That the pieces cover the screen, and are shared properly among the cores |
| Recording a piece, and playing it back through a still delay, keep each dot in its place. | That it's black beyond a recording's edges |
| A zoom blends each dot from the four pixels that it's given, across and then down. | Finding the right place, and fetching its pixels |

### Shortcuts
| Proved | Only tested |
|-|-|
| Sharing and simplifying signals changes no level. Each mixer, key, `rgb`, channel and plain wire has the levels that README.md gives, given its inputs. | Working out the ramps and the waves, and applying a wave's or a delay's settings |
| A signal that's treated as being only 0 or 255 never has another level, and a picture that's recorded as a gray is gray at every dot. | |
| A signal that's worked out once a frame, a line or a column is the same at every dot that shares it, provided that its sources only change along their own axes. | That the knobs, ramps, waves and slow delays do only change along those |
| A mixer is never worked out more often than its inputs together call for. That counts an input that makes no difference, as in `multiply x 0`. | What `rate` reports |
| A schedule that passes its check shows and records the same levels as working out every signal at every dot, whatever is skipped. It also reads a still delay's oldest frame before recording over it. | That the optimizer's schedules always pass, and that the code which draws follows the description of the steps in engine/traces.stet and engine/slow_work.stet |

### Delays and loops
| Proved | Only tested |
|-|-|
| A recording gets one frame for each that you draw, and only once that frame is finished. It keeps enough of them for each of its delays, at the greater end of a sweep. A frame that a moving delay reads is never recorded over. | That every delay which reaches the screen is recorded |
| Once this patch has drawn a frame that's old enough, looking up a delay's age finds the finished frame of exactly that age, and never one from an earlier patch. That holds for moving, still and slow delays. | That each delay is given its own input and age, and shows the frame that was looked up for it |
| A swept age goes its share of the way from the first end to the second, rounded toward the first. It never leaves those ends or overflows. | That it follows its control's brightest channel, on that very frame |
| A patch with a loop is refused, at the start or in a change, unless the loop passes through a delay's input A. The modules that are named really are such a loop, and the search for one always ends. | That a patch with nothing wrong in it is accepted, and that a loop gets the slowest rates it can |

That a slow delay has the rate of its input is checked whenever you start or change a patch.

### Knobs
| Proved | Only tested |
|-|-|
| Each move starts on its frame and on no other, from wherever its knob is. Moves on the same frame happen in the order that they're listed. The knobs take one step after each frame is drawn. | That a knob's name finds the right knob, in `turn`, in `knob` and in a change |
| A glide goes steadily, stays between its ends, never turns back, and arrives after exactly its number of steps. The knob's level changes just when the glide reaches another whole level. | That the picture uses that level |
| A turn by hand that repeats the glide under way leaves that glide alone, and any other takes over from where the knob is. A repeat can still count if you change the patch before the next frame. | |

### Changes and size
| Proved | Only tested |
|-|-|
| A change that's refused alters nothing at all. Nor does a change to the patch already playing, which is never refused. No change alters the frame count. | That a change is refused just when it should be, apart from loops, and that it has a fresh start's rates |
| A kept knob goes on with its glide, or jumps to its starting level if that was edited. A new knob is at its starting level. Then come the new patch's moves for the next frame, and then the turns by hand since the last. | Which knobs are kept |
| A wave is given the running total that was kept for it, or else the number of frames drawn times its speed. | Which waves are kept, and that each then plays from its own total |
| The search for what reaches the screen misses no module. | That it finds no others |
| | Which delays are kept, that each old picture comes at exactly its age, and that its memory is given back a little at a time |
| At the start, a properly wired patch is refused as too large exactly when the delays that were counted add up to more than the limit, however long they are. The refusal gives that limit. | Which delays count and at what rate, how a change counts them, and that the limit is the one you gave, or else 8 GiB |

## What the tests cover
The tests in tests/ are grouped by rule, and `stet test --thorough --scripts` runs them with all the others. They check these things:
- That the optimized patch gives exactly the pixels of tests/plain.stet, which works out every module at every dot. They're compared on random patches and sizes, and again in the optimized build, with its vectors and threads. The patches have three knobs, turns by hand, fixed and swept delays of up to 17 frames, zooms from all over their range, and gates that hide each other. Two frames in three are drawn into a buffer that starts with every bit wrong.
- That the same holds through random edits and whole new songs, with turns by hand, refusals, and several changes between two frames.
- That the demo takes up a saved file, complains about a bad one, plays until it's stopped, and fits the terminal after any resizes.
- That stripes of a whole number of pixels repeat exactly, on the whole screen.
- That a wave keeps to the speed that was written, and that a slider's repeated turns arrive on time.
- That mirroring a quarter of the screen's angles gives the rest. It's tried on every dot that a screen can have.
- That each channel has the rate that tests/plain_rates.stet gives it, and that a control is refused just when it's faster than per frame. These patches are thick with still delays, and their pixels are compared too.
- That slow signals stay out of the inner loop, and the reading of patches from text.
- That the example in README.md runs as it's shown.
