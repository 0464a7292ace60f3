// Passes what each kept delay holds from one patch to the next.

import ./backlog { Backlog, Clip }
import ./circuit { Circuit }
import ./graph { Id }
import ./leftovers { Leftovers }
import ./plan { Planes }
import ./reel { Reel }
import ./tape { Tape }

// The backlogs of the kept delays that hold anything, with one for a gray and three for a color.
pub type Handover { by_name: Map<Text, List<Backlog>> = Map() }

// Takes over the recordings and the backlogs of the circuit that was playing.
pub fn Handover.new(
  before: Circuit,
  after: Circuit,
  take tapes: List<Tape>,
  take reels: Map<Id, Reel>,
  take backlogs: Map<Id, Backlog>,
  edit leftovers: Leftovers,
) -> Handover {
  var rows = Map<Id, List<Clip>>()
  for id, reel in take reels { rows[id] = reel.into_rows().map(part => Clip.rows(part)) }

  var pictures = List<List<Clip>>(), tracks = Map<Id, Size>()
  for number, tape in take tapes {
    pictures.push(clips_of(tape, before.plan.tracks[number].planes))
  }

  for tap in before.plan.taps {
    for id in tap.output { tracks[id] = tap.track }
  }

  var handover = Handover {}
  for name, delay in before.delays {
    next = after.delays.get(name) else continue
    if after.has_slower_channel(before, name) { continue }

    var channels = List<Backlog>()
    for id in delay.output {
      var backlog = backlogs.swap_remove(id) else Backlog.new()
      recorded = if before.plan.slow_taps.get(id) is some(tap) {
        rows[tap.source][..]
      } else {
        pictures[tracks[id]][..]
      }

      leftovers.add_held(backlog.carry_on(recorded, delay.lag.length(), next.lag.length()))
      channels.push(backlog)
    }

    if channels[0].held > 0 { handover.by_name[name] = channels }
  }

  for clips in take pictures { leftovers.add_recorded(clips) }
  for _, clips in take rows { leftovers.add_recorded(clips) }
  for _, backlog in take backlogs { leftovers.add_held(backlog.into_clips()) }
  handover
}

fn clips_of(take tape: Tape, planes: Planes) -> List<Clip> {
  var clips = List<Clip>()
  for picture in take tape.into_pictures() {
    shared = Frozen.of(picture)
    clips.push(if planes == 3 { :color(shared) } else { :gray(shared) })
  }

  clips
}

// Returns the delays that hold colors, which they go on showing even if their inputs are now gray.
pub fn Handover.colored(self) -> List<Text> {
  @by_name.filter_map((name, channels) => if channels.size == 3 { name } else { none })
}

// Returns the backlog of each signal that those delays fill.
pub fn Handover.into_backlogs(take self, circuit: Circuit) -> Map<Id, Backlog> {
  var backlogs = Map<Id, Backlog>()
  for name, channels in take @by_name {
    output = circuit.delays[name].output
    if channels.size < output.size {
      for id in output { backlogs[id] = channels[0] }
    } else {
      for plane, backlog in take channels { backlogs[output[plane]] = backlog }
    }
  }

  backlogs
}
