// Has a synthesizer take up its patch file whenever that's saved.

import io
import vidsynth { Synth }

// How often the patch file is read again while it plays.
const reading_interval = 200ms

pub type Watcher {
  path: Path,

  // A patch that came down a pipe can't be read again.
  can_read_again: Bool,
  last_read: MonotonicTime,

  // Why the file couldn't be played when it was last read.
  pub readonly complaint: Text? = none,
}

pub fn Watcher.new(path: Path) -> Watcher {
  Watcher { path, can_read_again: not is_special(path), last_read: Clock.monotonic() }
}

// Reads the file again, if it's time to.
pub fn Watcher.check(edit self, edit synth: Synth) {
  if not @can_read_again or Clock.monotonic() - @last_read < reading_interval { return }

  @last_read = Clock.monotonic()
  @complaint = take_up(edit synth, @path)
}

// Changes to the file's patch, which does nothing if it's the one that's playing, or says why not.
fn take_up(edit synth: Synth, path: Path) -> Text? {
  // The path is left out, since a long one would push the reason off the row.
  unreadable = "can't read the patch"
  text = {
    if is_special(path) { return "{unreadable}: it isn't an ordinary file" }
    io.read_text(path)
  } catch e {
    return "{unreadable}: {e.reason}"
  }

  synth.change(vidsynth.parse(text)) catch e { return "{e}" }
  none
}

// Reading a pipe could wait for ever, and stop the picture.
fn is_special(path: Path) -> Bool { io.stat(path) is some(stat) and stat.kind is not :file }
