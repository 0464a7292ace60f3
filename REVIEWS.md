# Reviews

## 2027-01-09, after swept lengths (2f7091e)
No bug found.

### What I tried
- About 138,000 random changes of patch and 1.1 million frames, from a generator of my own, in the built program with and without AVX-512. Every pixel and rate matched tests/plain.stet, and nothing panicked. They had up to 160 modules, sweeps of up to 600 frames, settings at the ends of their ranges, mixed rates, turns by hand, and screens from 1×1 to 16,384×1 and 1×16,384. I read the plain version against README.md and the last three tickets.
- The largest inputs: 16,384×16,384, a sweep of `1..2305843009213693951`, 200,000 moves, and chains of 100,000 modules. Only a chain of 100,000 delays was slow to start, at 12 s, and 10,000 took 0.13 s.
- Memory, which stayed level over 60,000 changes, and as a delay went between gray and color at 1920×1080.
- Odd text: a byte order mark, CR LF, tabs, `nan`, `1e400`, `k:1...5`, and modules named `at`, `delay` and `red`.
- The demo in a terminal, with its file behind a link, replaced, emptied, cut short, not UTF-8 or a device. And the README's example, in another project.

### For the owner to decide
The first three are gaps in the size limit that README.md or NOTES.md already names. Each could run a machine out of memory in mid-show. The sizes are the whole program's peak, at 1920×1080 unless they say otherwise.

1. **Should a change count waves that are written alike, but are out of step?** With a limit of 2 GiB, I played this for 10 frames:

       a = sine rings=3 speed=0.01 phase=#0055aa
       b = sine rings=3 speed=0.02 phase=#0055aa
       c = delay a frames=2
       d = delay b frames=2
       screen = difference c d

   Changing both delays to `frames=258` is refused. But it's accepted if `b` also gets `speed=0.01`, and then takes 3.2 GiB for as long as it plays. A fresh start takes 1.6 GiB. Each further wave like `b` would add as much again.
2. **Should a change count the pictures that kept delays still hold?** With a limit of 2 GiB, four delays of 64 frames, each of a different colored wave, take 1.6 GiB. Changed so that all four delay the first wave by 258 frames, they're accepted and take 2.8 GiB.
3. **Should the limit count a moving delay's extra frame, and a picture's border?** A chain of 32 colored delays with `zoom=0.99` is accepted with a limit of 253 MiB, and takes 420 MiB. At 1×16,384, a colored delay of 1,000 frames is accepted with a limit of 63 MiB, and takes 1,320 MiB.
4. **Does "long delays don't make a change noticeably slower" cover many delays of middling length?** It holds for one of 1,035 frames, which is dropped in under 1 ms. But at 1920×1080, I changed to `screen = 0` from a chain of colored still delays that were full. With 32 of 30 frames each, the change took 36 to 40 ms, which is over two frames, against 1 ms with `frames=1`. With 16 of 60 frames, the next two frames took 13 to 16 ms each, and not 0.2 ms.
5. **Should a slider's repeated turn undo an edit to its knob?** In `k = knob 100 / screen = k`, I turned `k` to 200 over 10, drew three frames, and changed it to `knob 0`. It then stays at 0. But if the same turn was sent again just before the change, it goes 0, 20 and on up. That follows NOTES.md, though that turn would otherwise have changed nothing.
