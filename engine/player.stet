// Runs a circuit's schedule, to draw one frame after another.

import ./circuit { Channels, Circuit }
import ./graph { Id }
import ./grid { Grid, block }
import ./rows
import ./schedule { Schedule }

pub type Player { pub readonly circuit: Circuit, pub readonly grid: Grid, schedule: Schedule }

// The rows that hold the signals, as the schedule numbers them.
type Bank = List<List<u8>>

pub fn Player.new(take circuit: Circuit, take grid: Grid) -> Player {
  schedule = Schedule.new(circuit.graph.signals, circuit.screen)
  Player { circuit, grid, schedule }
}

pub fn Player.draw(edit self, edit rgba: [u8]) {
  require rgba.size == 4 * @grid.width * @grid.height

  var bank = @new_bank()
  for id in @schedule.each_frame { @work_out(edit bank, id, 0) }
  for y in 0..@grid.height {
    for id in @schedule.each_line { @work_out(edit bank, id, y) }

    (red, green, blue) = @line_of(bank, @circuit.screen)
    rows.interleave(edit rgba.chunk(y, 4 * @grid.width), red, green, blue)
  }
}

fn Player.new_bank(self) -> Bank {
  @schedule.row_stages.map(stage => {
    size = match stage {
      :frame => block
      :line => @grid.column_size()
      :column | :pixel => @grid.row_size()
    }

    List.filled(size, u8(0))
  })
}

// Fills a signal's row. y is 0 for the stages that are worked out once a frame.
fn Player.work_out(self, edit bank: Bank, id: Id, y: Size) {
  // The row is out of the bank while it's written, so that the others can be read.
  var out = replace(edit bank[@schedule.row(id)], [])
  match @circuit.graph.signals[id].node {
    :level(level) => out.fill(level)
    :ramp(axis) => rows.ramp(edit out, @grid.positions(axis, y))
    :combine(operation, a, b) => rows.combine(edit out, operation, @row(bank, a), @row(bank, b))
    :mix(a, b, amount) => rows.mix(edit out, @row(bank, a), @row(bank, b), @row(bank, amount))
    :spread(slower) => out.fill(@row(bank, slower)[y])
  }

  bank[@schedule.row(id)] = out
}

fn Player.row(self, bank: Bank, id: Id) -> [u8] { bank[@schedule.row(id)] }

// Returns a color's three rows, without their padding.
fn Player.line_of(self, bank: Bank, color: Channels) -> ([u8], [u8], [u8]) {
  [red, green, blue] = color
  width = @grid.width
  (@row(bank, red)[..width], @row(bank, green)[..width], @row(bank, blue)[..width])
}
