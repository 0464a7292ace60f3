# Reviews

## 2027-01-09, a second look (5b90422)
One bug found. The review below compared the pixels with tests/plain.stet, so this one used answers that were worked out without it.

### Bug: stripes that fit the screen exactly come out uneven, and the finest lose cycles
Each of these is frame 0 from `demo record`, with and without AVX-512.

| Patch | Size | The right answer | What it did |
|-|-|-|-|
| `screen = square across=640` | 1280×720 | 640 white stripes, with every stripe 1 pixel wide | 385 white stripes. A line starts 255, 255, 0, 255, 0, 0, 0, 255, 0, 255, 255, 255. |
| `screen = square down=540` | 1920×1080 | Scan lines: the even lines white, and the odd ones black | 1,072 of the 1,080 lines are the opposite. Seven bands, 3 lines thick, cross the picture at line 135, 270 and so on. |
| `screen = square across=10` | 80×46 | 20 bars, each 4 pixels wide | Their widths go 5, 4, 4, 4, 3, and repeat. |
| `screen = saw across=10` | 1920×1080 | 0 at every 192nd pixel, where a cycle starts | 255 at eight of those ten. |

README.md says that `across=` and `down=` give a wave's cycles along the screen. NOTES.md says that a square starts its cycle at 255 and a saw at 0. These settings are whole numbers and the waves stand still, so none of the rounding that NOTES.md names applies. The bands in the scan lines are plain to see.

Stripes 1 pixel wide are exact at 1024×512. The first patch is exact with `phase=64`, and the third with `phase=1`. tests/plain.stet gives the same wrong pixels for the three squares, so comparing with it can't show this. Earlier tickets asked that patches keep their pixels, and these can't both keep them and be right.

### What else I tried
- Quarter, half and whole turns, and moves by whole pixels, which were exact at 20,000 places in each picture. And 150 random zooms, turns and moves of a gradient, which were within 1.4 levels of plain geometry.
- Patches built as data, from another project: NaN, infinite and tiny settings, the least and greatest limits, names that text can't have, and a move on frame 2^56.
- Sixteen copies of a synthesizer, made just after a change and played at once. They agreed, and changing another copy left the first alone. The live set gave the same pixels on one to four cores.
- A day of frames at 1×1, with a glide of 5.1 million frames that swept a delay to a million. Every frame was right.
- Speed at 1920×1080, with zooms from 0.004 to 256, which never fell below 280 frames a second on one core. Five of them, tried without AVX-512, kept above 150. Eight kinds of edit to the live set each took under 3 ms with the next frame.
- The demo with a full disk, bad options, tiny terminals, a resize, a pause and Ctrl-C.

I built it for WebAssembly but didn't run that. The toolchain here can't build for ARM.

### For the owner to decide
The five questions in the review below are still open.

1. **Should `play` go on until it's stopped?** `demo play demo/patches/tunnel.patch`, as README.md gives it, ends after 10 seconds, which is hardly time to edit the file. `--frames` makes it longer, but README.md only shows that for `record`.
2. **Should `play` follow the terminal's size?** After a terminal shrank from 20×10 to 10×5, it still wrote 9 rows of 20 characters, which no longer fit.
3. **Should a change stay within a frame when the patch has very many moves?** With 200,000 moves added to the live set, an edit to one number took 26 ms, and with 20,000 it took 2 ms. Six sliders recorded on every frame would make 200,000 in about nine minutes.

## 2027-01-09, after swept lengths (2f7091e)
No bug found.

### What I tried
- About 138,000 random changes of patch and 1.1 million frames, from a generator of my own, in the built program with and without AVX-512. Every pixel and rate matched tests/plain.stet, and nothing panicked. They had up to 160 modules, sweeps of up to 600 frames, settings at the ends of their ranges, mixed rates, turns by hand, and screens from 1×1 to 16,384×1 and 1×16,384. I read the plain version against README.md and the last three tickets.
- The largest inputs: 16,384×16,384, a sweep of `1..2305843009213693951`, 200,000 moves, and chains of 100,000 modules. Only a chain of 100,000 delays was slow to start, at 12 s, and 10,000 took 0.13 s.
- Memory, which stayed level over 60,000 changes, and as a delay went between gray and color at 1920×1080.
- Odd text: a byte order mark, CR LF, tabs, `nan`, `1e400`, `k:1...5`, and modules named `at`, `delay` and `red`.
- The demo in a terminal, with its file behind a link, replaced, emptied, cut short, not UTF-8 or a device. And the README's example, in another project.

### For the owner to decide
The first three are gaps in the size limit that README.md or NOTES.md already names. Each could run a machine out of memory in mid-show. The sizes are the whole program's peak, at 1920×1080 unless they say otherwise.

1. **Should a change count waves that are written alike, but are out of step?** With a limit of 2 GiB, I played this for 10 frames:

       a = sine rings=3 speed=0.01 phase=#0055aa
       b = sine rings=3 speed=0.02 phase=#0055aa
       c = delay a frames=2
       d = delay b frames=2
       screen = difference c d

   Changing both delays to `frames=258` is refused. But it's accepted if `b` also gets `speed=0.01`, and then takes 3.2 GiB for as long as it plays. A fresh start takes 1.6 GiB. Each further wave like `b` would add as much again.
2. **Should a change count the pictures that kept delays still hold?** With a limit of 2 GiB, four delays of 64 frames, each of a different colored wave, take 1.6 GiB. Changed so that all four delay the first wave by 258 frames, they're accepted and take 2.8 GiB.
3. **Should the limit count a moving delay's extra frame, and a picture's border?** A chain of 32 colored delays with `zoom=0.99` is accepted with a limit of 253 MiB, and takes 420 MiB. At 1×16,384, a colored delay of 1,000 frames is accepted with a limit of 63 MiB, and takes 1,320 MiB.
4. **Does "long delays don't make a change noticeably slower" cover many delays of middling length?** It holds for one of 1,035 frames, which is dropped in under 1 ms. But at 1920×1080, I changed to `screen = 0` from a chain of colored still delays that were full. With 32 of 30 frames each, the change took 36 to 40 ms, which is over two frames, against 1 ms with `frames=1`. With 16 of 60 frames, the next two frames took 13 to 16 ms each, and not 0.2 ms.
5. **Should a slider's repeated turn undo an edit to its knob?** In `k = knob 100 / screen = k`, I turned `k` to 200 over 10, drew three frames, and changed it to `knob 0`. It then stays at 0. But if the same turn was sent again just before the change, it goes 0, 20 and on up. That follows NOTES.md, though that turn would otherwise have changed nothing.
