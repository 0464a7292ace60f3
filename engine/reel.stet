// The finished frames of one slow signal, which its still delays read. A frame is a row with one
// level, or one for each line. A tape would spend far more than that on each frame's lists.

import ../patch { Age }
import ./grid { Side }

pub type Reel {
  pub readonly row_size: Side,

  // How many frames are kept. Their memory is only taken as they're recorded.
  pub readonly length: Age,

  // A ring of rows, and the place in it for the next one.
  levels: List<u8> = [],
  next: Size = 0,

  // Every row that has ever been added, with the newest first.
  pub readonly past: ProofOnly<List<List<u8>>> = proof_only([]),
}
  claim @levels.size == min(@past.size, @length) * @row_size
  claim @next < @length and (@past.size >= @length or @next == @past.size)
  claim every age in 1..min(@past.size, @length) + 1 { @holds(@place(age), @past[age - 1]) }

spec fn Reel.holds(self, place: Int, row: [u8]) -> Bool {
  row.size == @row_size and every n in 0..row.size { @levels.get(place * @row_size + n) == row[n] }
}

fn Reel.place(self, age: Int) -> Int {
  if age <= @next { @next - age } else { @next - age + @length }
}

pub fn Reel.new(row_size: Side, length: Age) -> Reel {
  claim result.row_size == row_size and result.length == length and result.past.size == 0

  Reel { row_size, length }
}

// Returns the row from `age` frames before the one that's being drawn, if there was one.
pub fn Reel.row(self, age: Age) -> [u8]? {
  require age <= @length
  claim (result is not none) == (age <= @past.size)
  claim if result is some(row) { row == @past[age - 1] }

  if age > @levels.size / @row_size { return none }
  @levels[@place(age) * @row_size..][..@row_size]
}

pub fn Reel.add(edit self, finished: [u8]) {
  require finished.size == @row_size
  claim @row_size == old @row_size and @length == old @length
  claim @past == [copy finished] + old @past

  start = @next * @row_size
  if start == @levels.size {
    @levels.extend(finished)
  } else {
    @levels[start..start + @row_size].copy_from(finished)
  }

  @next = if @next + 1 == @length { 0 } else { @next + 1 }
  @past = proof_only([copy finished] + @past)
}
