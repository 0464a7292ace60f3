// Plans what's recorded for a patch's delays. A per-pixel delay is a tap on a track of pictures,
// and a slow one is a tap on a track of rows.

import ../patch { Age }
import ./delays { Lens, WholeDelay }
import ./dots { is_gray }
import ./graph { Channels, Graph, Id, Lag }

// How many channels are recorded. A gray needs only one.
pub type Planes = Int where it == 1 or it == 3

// The part of a delay that reads one track. It fills a signal from each of the track's planes.
pub data Tap { output: List<Id>, track: Size, lag: Lag, lens: Lens }

pub fn Tap.controls(self) -> List<Id> { @lens.controls() + [@lag.control] }

pub fn Tap.is_still(self) -> Bool { @lens.is_still() }

// A color that's recorded, and the number of its frames that have to be kept. If the oldest is only
// read by still delays, each of its tiles can be recorded over as soon as it has been read.
pub data Track { color: Channels, planes: Planes, length: Age, overwrites_oldest: Bool }

pub fn Track.signals(self) -> [Id] { @color[..@planes] }

// Whether it keeps every frame that a delay may read. One that moves can read any tile at any time,
// so its frame mustn't be the one that's being recorded over.
pub spec fn Track.serves(self, tap: Tap) -> Bool {
  @planes == tap.output.size
    and tap.lag.length() <= @length
    and (tap.lag.length() < @length or tap.is_still() or not @overwrites_oldest)
}

// Whether it keeps every frame that the other would, for as long.
spec fn Track.keeps_all_of(self, other: Track) -> Bool {
  @color == other.color
    and @planes == other.planes
    and other.length <= @length
    and (other.length < @length or other.overwrites_oldest or not @overwrites_oldest)
}

// One channel of a still delay, whose source changes once a frame or once a line.
pub data SlowTap { source: Id, lag: Lag }

pub type RecordingPlan {
  // The per-pixel delays, and the colors that are recorded for them.
  pub readonly taps: List<Tap> = [],
  pub readonly tracks: List<Track> = [],

  // The slow ones by their ids, and the number of frames that are kept of each of their sources.
  pub readonly slow_taps: Map<Id, SlowTap> = Map(),
  pub readonly slow_tracks: Map<Id, Age> = Map(),
}
  claim every tap in @taps { tap.track < @tracks.size and @tracks[tap.track].serves(tap) }
  claim every _, tap in @slow_taps {
    @slow_tracks.get(tap.source) is some(length) and tap.lag.length() <= length
  }

// Whether only grays are recorded in one plane, and only slow signals as rows.
pub spec fn RecordingPlan.loses_nothing(self, graph: Graph) -> Bool {
  (every track in @tracks { track.planes == 3 or is_gray(graph.signals, track.color) })
    and every id, tap in @slow_taps {
      max(id, tap.source) < graph.signals.size
        and graph.signals[id].stage is :frame | :line
        and graph.signals[id].stage == graph.signals[tap.source].stage
    }
}

// Whether each tap is a part of one of these delays, and reads what was plugged into that.
pub spec fn RecordingPlan.only_taps(self, delays: Map<Text, WholeDelay>) -> Bool {
  (every tap in @taps {
    @tracks.get(tap.track) is some(track)
      and any _, delay in delays { is_part_of(tap, track.color, delay) }
  })
    and every id, tap in @slow_taps {
      any _, delay in delays { is_channel_of(id, tap, delay) }
    }
}

// Whether it's all of that delay or one plane of it, and its track records what was plugged in.
spec fn is_part_of(tap: Tap, recorded: Channels, delay: WholeDelay) -> Bool {
  tap.lag == delay.lag
    and tap.lens == delay.lens
    and ((tap.output == delay.output and recorded == delay.picture) or any c in 0..3 {
      delay.output.get(c) is some(id) and tap.output == [id] and recorded == [delay.picture[c]; 3]
    })
}

// Whether it has that delay's lag, and its source is its own channel of what was plugged in.
spec fn is_channel_of(id: Id, tap: SlowTap, delay: WholeDelay) -> Bool {
  tap.lag == delay.lag
    and any c in 0..3 { delay.output.get(c) == id and tap.source == delay.picture[c] }
}

// Has every channel of these delays' pictures recorded.
pub fn RecordingPlan.new(graph: Graph, delays: Map<Text, WholeDelay>) -> RecordingPlan {
  proved require every _, delay in delays { delay.has_enough_planes(graph) }
  claim result.loses_nothing(graph) and result.only_taps(delays)

  var moved = Set<Channels>()
  for _, delay in delays {
    if not delay.lens.is_still() { moved.add(delay.picture) }
  }

  var plan = RecordingPlan {}
  for _, delay in delays { plan.connect(graph, delay, moved.has(delay.picture)) }
  plan
}

// A still delay may have some slow channels, and then each of the others is recorded by itself. But
// if a moving delay has the whole picture recorded anyway, they share that.
fn RecordingPlan.connect(edit self, graph: Graph, delay: WholeDelay, is_moved: Bool) {
  proved require delay.has_enough_planes(graph) and @loses_nothing(graph)
  claim @loses_nothing(graph)
  claim every n, track in old @tracks { n < @tracks.size and @tracks[n].color == track.color }
  claim every tap in @taps {
    (old @taps).has(tap) or is_part_of(tap, @tracks[tap.track].color, delay)
  }

  claim every id, tap in @slow_taps {
    (old @slow_taps).get(id) == tap or is_channel_of(id, tap, delay)
  }

  WholeDelay { picture, output, lag, lens } = delay
  is_whole = is_moved or not output.any(id => graph.is_steady(id))
  for plane, id in output {
    if graph.is_steady(id) {
      @add_slow_tap(graph, id, SlowTap { source: picture[plane], lag })
    } else if not is_whole {
      @add_tap([id], [picture[plane]; 3], lag, lens)
    }
  }

  if is_whole and output.any(id => not graph.is_steady(id)) { @add_tap(output, picture, lag, lens) }
}

fn RecordingPlan.add_slow_tap(edit self, graph: Graph, id: Id, tap: SlowTap) {
  proved require id < graph.signals.size and graph.is_steady(id)

  if graph.stage(id) != graph.stage(tap.source) { panic("a still delay has its picture's rate") }

  @slow_tracks[tap.source] = max(tap.lag.length(), @slow_tracks.get(tap.source) else 1)
  @slow_taps[id] = tap
}

fn RecordingPlan.add_tap(edit self, output: [Id], color: Channels, lag: Lag, lens: Lens) {
  needed = Track {
    color,
    planes: output.size,
    length: lag.length(),
    overwrites_oldest: lens.is_still(),
  }

  @taps.push(Tap { output, track: @track_for(needed), lag, lens })
}

// Returns the number of a track that keeps at least what this one would. Delays of one color share
// a track.
fn RecordingPlan.track_for(edit self, needed: Track) -> Size {
  claim result < @tracks.size and @tracks[result].keeps_all_of(needed)
  claim every n, track in old @tracks { n < @tracks.size and @tracks[n].keeps_all_of(track) }

  number = @tracks.find_where(
    track => track.color == needed.color and track.planes == needed.planes
  ) else @tracks.size
  if number == @tracks.size { @tracks.push(needed) }

  edit track = @tracks[number]
  if needed.length > track.length { track = needed }
  if needed.length == track.length and not needed.overwrites_oldest {
    track.overwrites_oldest = false
  }

  number
}
