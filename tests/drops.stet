// Drops many delays at full size, and checks the time and the memory that it takes.

import io
import vidsynth { Synth }
import ./chain { chain }

fn main() {
  check_memory()
  check_times(32, 30)
  check_times(16, 60)
  check_times(1, 960)
}

fn check_memory() {
  (full, black) = (chain(100, 10), vidsynth.parse("screen = 0"))
  var synth = Synth.new(full, 640, 360), rgba = List.filled(4 * 640 * 360, u8(0))
  peaks = List.filled_by(50, _ => {
    synth.change(full)
    for _ in 0..10 { synth.draw_next_frame(edit rgba) }
    synth.change(black)
    synth.draw_next_frame(edit rgba)
    peak_kilobytes()
  })

  Console.print("peak memory: {peaks[4]} kB after 5 rounds, and {peaks[49]} kB after 50")
  if 10 * peaks[49] > 11 * peaks[4] { panic("memory grows with the number of changes") }
}

fn peak_kilobytes() -> Int {
  (_, rest) = io.read_text("/proc/self/status").cut_text("VmHWM:")
  rest?.words().first()?.to_int() else panic("Linux reports the peak")
}

fn check_times(count: Size, frames: Int) {
  black = vidsynth.parse("screen = 0")
  var synth = Synth.new(chain(count, frames), 1920, 1080)
  var rgba = List.filled(4 * 1920 * 1080, u8(0))
  for _ in 0..max(frames, 70) { synth.draw_next_frame(edit rgba) }

  var longest = 0s
  for frame in 0..=100 {
    start = Clock.monotonic()
    if frame == 0 { synth.change(black) }
    synth.draw_next_frame(edit rgba)
    longest = max(longest, Clock.monotonic() - start)
  }

  Console.print("dropping {count} of {frames} frames: the longest frame took {longest}")
  if longest >= 5ms { panic("the show stalled") }
}
