// The past of a patch's delays: what this patch has recorded, and what they still hold from the
// patches before it.

part handover

import ../patch { Age }
import ./backlog { Backlog, Clip }
import ./circuit { Circuit }
import ./graph { Id }
import ./grid { Grid }
import ./leftovers { Leftovers }
import ./plan { Planes, RecordingPlan }
import ./reel { Reel }
import ./strips { Strip }
import ./tape { Picture, Tape }

pub type History {
  // How many frames have been drawn from this patch.
  pub readonly played: Size = 0,

  // The recordings of each track, how many strips each of their frames has, and a strip of black.
  pub readonly tapes: List<Tape>,
  bands: Size,
  pub readonly black: Strip,

  // The recordings of each slow track, by its signal's id.
  pub readonly reels: Map<Id, Reel>,

  // What kept delays still hold from earlier patches, by the ids of the signals that they fill.
  backlogs: Map<Id, Backlog>,
  leftovers: Leftovers,
}

// Whether it has kept up with this plan, and is either in the middle of a frame or between two.
pub spec fn History.records(self, plan: RecordingPlan, grid: Grid, is_recording: Bool) -> Bool {
  @bands == grid.bands() and @has_tapes(plan, is_recording) and @has_reels(plan)
}

// Whether each track has a tape of its own length, which has been given each of this patch's
// frames.
spec fn History.has_tapes(self, plan: RecordingPlan, is_recording: Bool) -> Bool {
  @tapes.size == plan.tracks.size and every number, track in plan.tracks {
    tape = @tapes[number]
    tape.bands == @bands
      and tape.length == track.length
      and tape.overwrites_oldest == track.overwrites_oldest
      and tape.past.size == @played
      and tape.is_recording == is_recording
  }
}

// The same, for each slow track's reel.
spec fn History.has_reels(self, plan: RecordingPlan) -> Bool {
  every id, length in plan.slow_tracks {
    @reels.get(id) is some(reel) and reel.length == length and reel.past.size == @played
  }
}

pub fn History.new(circuit: Circuit, grid: Grid, take handover: Handover) -> History {
  claim result.records(circuit.plan, grid, false) and result.played == 0

  bands = grid.bands()
  tapes = circuit.plan.tracks.map(track => Tape.new(bands, track.length, track.overwrites_oldest))
  var reels = Map<Id, Reel>()
  for id, length in circuit.plan.slow_tracks {
    reels[id] = Reel.new(if circuit.graph.stage(id) is :line { grid.height } else { 1 }, length)
  }

  Handover { kept, leftovers } = take handover
  backlogs = backlogs_by_signal(kept, circuit)
  History { tapes, bands, black: strips.black(grid, 3), reels, backlogs, leftovers }
}

// Returns a delayed signal's frame of this age, if it's held from an earlier patch.
pub fn History.held(self, id: Id, age: Age) -> Clip? {
  (try @backlogs.get(id)).frame(age - @played)
}

// Returns the strips to record a frame in. It has every track's, band by band, so that each core
// can be given its own.
pub fn History.start_frame(edit self, plan: RecordingPlan) -> List<Strip> {
  proved require @has_tapes(plan, false)
  claim @has_tapes(plan, true) and result.size == @tapes.size * @bands

  @leftovers.give_some_back(plan, @played)
  @take_blanks(plan)
}

// Adds a finished frame: its strips, and its slow signals' rows by their ids.
pub fn History.finish_frame(edit self, edit recording: [Strip], rows: [List<u8>]) {
  proved require every tape in @tapes { tape.is_recording and tape.bands == @bands }
  proved require recording.size == @tapes.size * @bands
  claim @played == old @played + 1

  @add_to_tapes(edit recording)
  @add_to_reels(rows)
  @played += 1
  for _, edit each in @backlogs { each.advance() }
  @backlogs.retain((_, each) => each.held > 0)
}

fn History.take_blanks(edit self, plan: RecordingPlan) -> List<Strip> {
  proved require @has_tapes(plan, false)
  claim @has_tapes(plan, true)
    and every track, tape in @tapes { tape.past == (old @tapes)[track].past }
  claim result.size == @tapes.size * @bands and every track, tape in @tapes {
    if tape.overwrites_oldest {
      every band in 0..tape.bands {
        result[band * @tapes.size + track] == tape.oldest_strip(band)
      }
    }
  }

  tracks = @tapes.size
  var recording = List<Strip>.filled(tracks * @bands, [])
  for track, edit tape in @tapes {
    for band, strip in take tape.take_blank() { recording[band * tracks + track] = strip }
  }

  recording
}

fn History.add_to_tapes(edit self, edit recording: [Strip]) {
  proved require every tape in @tapes { tape.is_recording and tape.bands == @bands }
  proved require recording.size == @tapes.size * @bands
  claim @tapes.size == old @tapes.size and every track, tape in @tapes {
    before = (old @tapes)[track]
    tape.bands == before.bands
      and tape.length == before.length
      and tape.overwrites_oldest == before.overwrites_oldest
      and not tape.is_recording
      and tape.past.size == before.past.size + 1
      and tape.past[1..] == before.past
  }

  claim every track, tape in @tapes {
    every band in 0..tape.bands {
      tape.past[0][band] == (old recording)[band * @tapes.size + track]
    }
  }

  (tracks, bands) = (@tapes.size, @bands)
  for track, edit tape in @tapes {
    invariant every at in 0..recording.size {
      at % tracks < track or recording[at] == (old recording)[at]
    }

    invariant every done in 0..track {
      @tapes[done].past.size > 0 and @tapes[done].bands == bands and every band in 0..bands {
        @tapes[done].past[0][band] == (old recording)[band * tracks + done]
      }
    }

    tape.add(take_picture(edit recording, bands, tracks, track))
  }
}

fn take_picture(edit recording: [Strip], bands: Size, tracks: Size, track: Size) -> Picture {
  proved require track < tracks and recording.size == tracks * bands
  claim result.size == bands
    and every band in 0..bands { result[band] == (old recording)[band * tracks + track] }
  claim every at in 0..recording.size {
    at % tracks == track or recording[at] == (old recording)[at]
  }

  List.filled_by(bands, band => recording[band * tracks + track].take())
}

fn History.add_to_reels(edit self, rows: [List<u8>]) {
  claim every id, before in old @reels {
    @reels.get(id) is some(reel)
      and reel.length == before.length
      and reel.past == [copy rows[id][..before.row_size]] + before.past
  }

  for id, edit reel in @reels { reel.add(rows[id][..reel.row_size]) }
}
