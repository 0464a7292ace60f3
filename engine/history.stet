// The past of a patch's delays: what this patch has recorded, and what they still hold from the
// patches before it.

part handover

import ../patch { Age, Channel }
import ./backlog { Backlog, Clip }
import ./circuit { Circuit }
import ./footage { Footage }
import ./graph { Id }
import ./grid { Grid }
import ./leftovers { Growth, Leftovers }
import ./plan { Planes, RecordingPlan, SlowTap, Tap }
import ./reel { Reel }
import ./strips { Strip }
import ./tape { Picture, Tape }

pub type History {
  // How many frames have been drawn from this patch.
  pub readonly played: Size = 0,

  // The recordings of each track, how many strips each of their frames has, and a strip of black.
  tapes: List<Tape>,
  bands: Size,
  pub readonly black: Strip,

  // The recordings of each slow track, by its signal's id.
  reels: Map<Id, Reel>,

  // What kept delays still hold from earlier patches, by the ids of the signals that they fill.
  backlogs: Map<Id, Backlog>,
  leftovers: Leftovers,
}

// Whether it has kept up with this circuit, and is either in the middle of a frame or between two.
pub spec fn History.records(self, circuit: Circuit, grid: Grid, is_recording: Bool) -> Bool {
  @bands == grid.bands() and @has_tapes(circuit.plan, is_recording) and @has_reels(circuit)
}

// Whether each track has a tape of its own length, which has been given each of this patch's
// frames.
spec fn History.has_tapes(self, plan: RecordingPlan, is_recording: Bool) -> Bool {
  @tapes.size == plan.tracks.size and every number, track in plan.tracks {
    tape = @tapes[number]
    tape.bands == @bands
      and tape.length == track.length
      and tape.overwrites_oldest == track.overwrites_oldest
      and tape.past.size == @played
      and tape.is_recording == is_recording
  }
}

// The same, for each slow track's reel.
spec fn History.has_reels(self, circuit: Circuit) -> Bool {
  every id, length in circuit.plan.slow_tracks {
    @reels.get(id) is some(reel)
      and reel.length == length
      and reel.past.size == @played
      and (reel.row_size == 1 or circuit.graph.signals.get(id)?.stage is some(:line))
  }
}

pub fn History.new(circuit: Circuit, grid: Grid, take handover: Handover) -> History {
  claim result.records(circuit, grid, false) and result.played == 0

  bands = grid.bands()
  tapes = circuit.plan.tracks.map(track => Tape.new(bands, track.length, track.overwrites_oldest))
  var reels = Map<Id, Reel>()
  for id, length in circuit.plan.slow_tracks {
    reels[id] = Reel.new(if circuit.graph.stage(id) is :line { grid.height } else { 1 }, length)
  }

  Handover { kept, leftovers } = take handover
  backlogs = backlogs_by_signal(kept, circuit)
  History { tapes, bands, black: strips.black(grid, 3), reels, backlogs, leftovers }
}

// Where a delayed signal's frame of some age comes from.
type Origin = this_patch | earlier_patch(Clip) | nowhere

// What's held from an earlier patch only stands in for a frame that this patch hasn't drawn.
fn History.origin(self, id: Id, age: Age) -> Origin {
  claim (result is :this_patch) == (age <= @played)

  if age <= @played { return :this_patch }

  held = @backlogs.get(id) else return :nowhere
  if held.frame(age - @played) is some(clip) { :earlier_patch(clip) } else { :nowhere }
}

// Returns the picture that a per-pixel delay shows at this age, in the frame that's being drawn.
pub fn History.footage(self, circuit: Circuit, grid: Grid, tap: Tap, age: Age) -> Footage {
  proved require @records(circuit, grid, true) and circuit.plan.taps.has(tap)
  proved require age <= tap.lag.length()
  claim @is_footage_for(tap, age, result)

  var planes = List<(Clip, Channel)>()
  for id in tap.output {
    :delayed(delayed) = circuit.graph.signals[id].node else panic("a tap fills delayed signals")
    match @origin(id, age) {
      :this_patch => return @recorded_footage(tap.track, age)
      :earlier_patch(clip) => planes.push((clip, delayed.channel))
      :nowhere => return :black
    }
  }

  :held(backlog.picture_of(planes, grid))
}

// The only frame that a tape can have lost is its oldest, which it has given out to record over.
fn History.recorded_footage(self, track: Size, age: Age) -> Footage {
  if @tapes[track].frame(age) is some(picture) { :recorded(picture) } else { :overwritten(track) }
}

// Whether it's this patch's frame of exactly that age, if there is one. Only a still delay can be
// given the frame that's being recorded over.
pub spec fn History.is_footage_for(self, tap: Tap, age: Age, footage: Footage) -> Bool {
  tape = @tapes.get(tap.track) else return false
  match footage {
    :recorded(picture) =>
      age <= @played and tape.past.get(age - 1) is some(frame) and picture == frame[..]
    :overwritten(track) => {
      age <= @played
        and track == tap.track
        and tap.is_still()
        and tape.overwrites_oldest
        and age == tape.length
    }
    :held(_) | :black => age > @played
  }
}

// Fills the row of a slow delay's signal with its frame of this age. That has never been faster
// than it is now, or the delay wouldn't have been kept.
pub fn History.fill_row(self, edit out: [u8], id: Id, tap: SlowTap, age: Age) {
  proved require @reels.get(tap.source) is some(reel) and reel.past.size == @played
  claim @is_row_for(id, tap, age, out)

  match @origin(id, age) {
    :this_patch => {
      levels = @reels[tap.source].row(age) else panic("a reel has each of this patch's frames")
      spread(edit out, levels)
    }
    :earlier_patch(:rows(held)) => spread(edit out, held.levels()[..held.row_size])
    :earlier_patch(_) => panic("a slow delay holds no pictures")
    :nowhere => out.fill(0)
  }
}

// A recorded row has a level for each line, or one for them all.
fn spread(edit out: [u8], levels: [u8]) {
  if levels.size == 1 { out.fill(levels[0]) } else { out[..levels.size].copy_from(levels) }
}

// Whether it's this patch's row of exactly that age, if there is one.
pub spec fn History.is_row_for(self, id: Id, tap: SlowTap, age: Age, out: [u8]) -> Bool {
  reel = @reels.get(tap.source) else return false
  match reel.past.get(age - 1) {
    none => is_filled_from(out, @origin(id, age))
    some([only]) => every level in out { level == only }
    some(row) => row.is_prefix_of(out)
  }
}

// Whether a slow signal has a clip's first row, or is black for want of a clip.
spec fn is_filled_from(out: [u8], origin: Origin) -> Bool {
  match origin {
    :nowhere => every level in out { level == 0 }
    :earlier_patch(:rows(held)) => every n in 0..out.size {
      line = if held.row_size == 1 { 0 } else { n }
      line >= held.row_size or held.block.value.get(held.first * held.row_size + line) == out[n]
    }
    else => false
  }
}

// Returns the strips to record a frame in. It has every track's, band by band, so that each core
// can be given its own.
pub fn History.start_frame(edit self, plan: RecordingPlan) -> List<Strip> {
  proved require @has_tapes(plan, false)
  claim @has_tapes(plan, true) and result.size == @tapes.size * @bands

  if not @leftovers.is_empty() { @leftovers.give_some_back(@growth(plan)) }
  @take_blanks(plan)
}

fn History.growth(self, plan: RecordingPlan) -> Growth {
  Growth {
    tapes: @tapes.count(tape => tape.is_growing()),
    taps: plan.taps.count(tap => @played < tap.lag.length()),
    reels: @reels.count((_, reel) => reel.is_growing()),
    slow_taps: plan.slow_taps.count((_, tap) => @played < tap.lag.length()),
  }
}

// Adds a finished frame: its strips, and its slow signals' rows by their ids.
pub fn History.finish_frame(edit self, edit recording: [Strip], rows: [List<u8>]) {
  proved require every tape in @tapes { tape.is_recording and tape.bands == @bands }
  proved require recording.size == @tapes.size * @bands
  claim @played == old @played + 1

  @add_to_tapes(edit recording)
  @add_to_reels(rows)
  @played += 1
  for _, edit each in @backlogs { each.advance() }
  @backlogs.retain((_, each) => each.held > 0)
}

fn History.take_blanks(edit self, plan: RecordingPlan) -> List<Strip> {
  proved require @has_tapes(plan, false)
  claim @has_tapes(plan, true)
    and every track, tape in @tapes { tape.past == (old @tapes)[track].past }
  claim result.size == @tapes.size * @bands and every track, tape in @tapes {
    if tape.overwrites_oldest {
      every band in 0..tape.bands {
        result[band * @tapes.size + track] == tape.oldest_strip(band)
      }
    }
  }

  tracks = @tapes.size
  var recording = List<Strip>.filled(tracks * @bands, [])
  for track, edit tape in @tapes {
    for band, strip in take tape.take_blank() { recording[band * tracks + track] = strip }
  }

  recording
}

fn History.add_to_tapes(edit self, edit recording: [Strip]) {
  proved require every tape in @tapes { tape.is_recording and tape.bands == @bands }
  proved require recording.size == @tapes.size * @bands
  claim @tapes.size == old @tapes.size and every track, tape in @tapes {
    before = (old @tapes)[track]
    tape.bands == before.bands
      and tape.length == before.length
      and tape.overwrites_oldest == before.overwrites_oldest
      and not tape.is_recording
      and tape.past.size == before.past.size + 1
      and tape.past[1..] == before.past
  }

  claim every track, tape in @tapes {
    every band in 0..tape.bands {
      tape.past[0][band] == (old recording)[band * @tapes.size + track]
    }
  }

  (tracks, bands) = (@tapes.size, @bands)
  for track, edit tape in @tapes {
    invariant every at in 0..recording.size {
      at % tracks < track or recording[at] == (old recording)[at]
    }

    tape.add(take_picture(edit recording, bands, tracks, track))
  }
}

fn take_picture(edit recording: [Strip], bands: Size, tracks: Size, track: Size) -> Picture {
  proved require track < tracks and recording.size == tracks * bands
  claim result.size == bands
    and every band in 0..bands { result[band] == (old recording)[band * tracks + track] }
  claim every at in 0..recording.size {
    at % tracks == track or recording[at] == (old recording)[at]
  }

  List.filled_by(bands, band => recording[band * tracks + track].take())
}

fn History.add_to_reels(edit self, rows: [List<u8>]) {
  claim every id, before in old @reels {
    @reels.get(id) is some(reel)
      and reel.length == before.length
      and reel.past == [copy rows[id][..before.row_size]] + before.past
  }

  for id, edit reel in @reels { reel.add(rows[id][..reel.row_size]) }
}
