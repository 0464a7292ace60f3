// The finished frames of one slow signal, which its still delays read. A frame is a row with one
// level, or one for each line. A tape would spend far more than that on each frame's lists.

import ../patch { Age }
import ./grid { Side }

// The rows are kept in blocks of this many, so that after a change of patch they can be handed on
// without being copied, and given back a little at a time.
const block_rows = 256

// Some rows of a block, from the oldest to the newest. Several delays may share the block.
pub data Rows { block: Frozen<List<u8>>, row_size: Side, first: Size, count: Age }

pub fn Rows.levels(self) -> [u8] { @block.value[@first * @row_size..][..@count * @row_size] }

pub type Reel {
  pub readonly row_size: Side,

  // How many frames are kept. Their memory is only taken as they're recorded.
  pub readonly length: Age,

  // A ring of rows, and the place in it for the next one.
  blocks: List<List<u8>> = [],
  count: Size = 0,
  next: Size = 0,

  // Every row that has ever been added, with the newest first.
  pub readonly past: ProofOnly<List<List<u8>>> = proof_only([]),
}
  claim @count == min(@past.size, @length) and @blocks.size == @count.ceil_div(block_rows)
  claim every n, block in @blocks {
    block.size == min(@count - n * block_rows, block_rows) * @row_size
  }
  claim @next < @length and (@past.size >= @length or @next == @past.size)
  claim every age in 1..min(@past.size, @length) + 1 { @holds(@place(age), @past[age - 1]) }

spec fn Reel.holds(self, place: Int, row: [u8]) -> Bool {
  row.size == @row_size
    and @blocks.get(place / block_rows) is some(block)
    and every n in 0..row.size { block.get(place % block_rows * @row_size + n) == row[n] }
}

fn Reel.place(self, age: Int) -> Int {
  if age <= @next { @next - age } else { @next - age + @length }
}

pub fn Reel.new(row_size: Side, length: Age) -> Reel {
  claim result.row_size == row_size and result.length == length and result.past.size == 0

  Reel { row_size, length }
}

// Returns the row from `age` frames before the one that's being drawn, if there was one.
pub fn Reel.row(self, age: Age) -> [u8]? {
  require age <= @length
  claim (result is not none) == (age <= @past.size)
  claim if result is some(row) { row == @past[age - 1] }

  if age > @count { return none }
  place = @place(age)
  @blocks[place / block_rows][place % block_rows * @row_size..][..@row_size]
}

// Whether the next row will take more memory.
pub fn Reel.is_growing(self) -> Bool { @count < @length }

pub fn Reel.add(edit self, finished: [u8]) {
  require finished.size == @row_size
  claim @row_size == old @row_size and @length == old @length
  claim @past == [copy finished] + old @past

  if @next / block_rows == @blocks.size { @blocks.push([]) }
  edit block = @blocks[@next / block_rows]
  start = @next % block_rows * @row_size
  if @next == @count {
    block.extend(finished)
    @count += 1
  } else {
    block[start..start + @row_size].copy_from(finished)
  }

  @next = if @next + 1 == @length { 0 } else { @next + 1 }
  @past = proof_only([copy finished] + @past)
}

// Returns all the rows that it has kept, from the oldest to the newest.
pub fn Reel.into_rows(take self) -> List<Rows> {
  Reel { row_size, blocks, count: kept, next, .. } = take self
  var shared = List<Frozen<List<u8>>>()
  for block in take blocks { shared.push(Frozen.of(block)) }

  // The oldest row is in the place for the next one, once the ring is full.
  var all = List<Rows>()
  for (start, end) in [(next, kept), (0, next)] {
    var place = start
    while place < end {
      first = place % block_rows
      count = min(block_rows - first, end - place)
      all.push(Rows { block: shared[place / block_rows], row_size, first, count })
      place += count
    }
  }

  all
}
