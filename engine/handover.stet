// Passes what each kept delay holds from one patch to the next.

part of history

pub type Handover {
  // The backlogs of the kept delays that hold anything, with one for a gray and three for a color.
  kept: Map<Text, List<Backlog>> = Map(),
  leftovers: Leftovers = Leftovers.new(),
}

// What a first patch starts with.
pub fn Handover.empty() -> Handover { Handover {} }

// Takes all the pictures out of the history of the circuit that was playing.
pub fn Handover.new(edit history: History, before: Circuit, after: Circuit) -> Handover {
  var rows = Map<Id, List<Clip>>()
  for id, reel in take replace(edit history.reels, Map()) {
    rows[id] = reel.into_rows().map(part => Clip.rows(part))
  }

  var pictures = List<List<Clip>>(), tracks = Map<Id, Size>()
  for number, tape in take history.tapes.take() {
    pictures.push(clips_of(tape, before.plan.tracks[number].planes))
  }

  for tap in before.plan.taps {
    for id in tap.output { tracks[id] = tap.track }
  }

  var backlogs = replace(edit history.backlogs, Map()), kept = Map<Text, List<Backlog>>()
  var leftovers = replace(edit history.leftovers, Leftovers.new())
  for name, delay in before.delays {
    next = after.delays.get(name) else continue
    if after.has_slower_channel(before, name) { continue }

    var channels = List<Backlog>()
    for id in delay.output {
      var backlog = backlogs.swap_remove(id) else Backlog.new()
      recorded = if before.plan.slow_taps.get(id) is some(tap) {
        rows[tap.source][..]
      } else {
        pictures[tracks[id]][..]
      }

      leftovers.add_held(backlog.carry_on(recorded, delay.lag.length(), next.lag.length()))
      channels.push(backlog)
    }

    if channels[0].held > 0 { kept[name] = channels }
  }

  for clips in take pictures { leftovers.add_recorded(clips) }
  for _, clips in take rows { leftovers.add_recorded(clips) }
  for _, backlog in take backlogs { leftovers.add_held(backlog.into_clips()) }
  Handover { kept, leftovers }
}

fn clips_of(take tape: Tape, planes: Planes) -> List<Clip> {
  var clips = List<Clip>()
  for picture in take tape.into_pictures() {
    shared = Frozen.of(picture)
    clips.push(if planes == 3 { :color(shared) } else { :gray(shared) })
  }

  clips
}

// Returns the delays that hold colors, which they go on showing even if their inputs are now gray.
pub fn Handover.colored(self) -> List<Text> {
  @kept.filter_map((name, channels) => if channels.size == 3 { name } else { none })
}

// Returns the backlog of each signal that the kept delays fill.
fn backlogs_by_signal(take kept: Map<Text, List<Backlog>>, circuit: Circuit) -> Map<Id, Backlog> {
  var backlogs = Map<Id, Backlog>()
  for name, channels in take kept {
    output = circuit.delays[name].output
    if channels.size < output.size {
      for id in output { backlogs[id] = channels[0] }
    } else {
      for plane, backlog in take channels { backlogs[output[plane]] = backlog }
    }
  }

  backlogs
}
