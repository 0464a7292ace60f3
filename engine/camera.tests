import ./bank { Source }

const straight = Aim { zoom: one_pixel, turn: 0, right: 0, down: 0 }

// The picture is two pixels square, and its reds are 40 and 80, above 120 and 240.
fn reds_seen(aim: Aim) -> List<u8> {
  (grid, run, dots) = (Grid.new(2, 2), Run { band: 0, first: 0, count: 1 }, [0, 8, 1, 9])
  var bank = List<Row>.filled(1, [[7; 64]; 16]), strip = strips.black(grid, 1)
  for n, red in [40, 80, 120, 240] { bank[0][0][dots[n]] = u8(red) }
  strips.record(edit strip, 0, grid, run, bank, Source { row: 0, is_steady: false })

  (picture, black) = ([strip], strips.black(grid, 1))
  view = View.new(grid, picture, black)
  Camera.new(grid, aim).scan(edit bank, [0], view, run)
  dots.map(dot => bank[0][0][dot])
}

expect reds_seen(straight) == [40, 80, 120, 240]
expect reds_seen(Aim { ..straight, turn: 90 * one_pixel }) == [120, 40, 240, 80]
expect reds_seen(Aim { ..straight, zoom: 2 * one_pixel }) == [75, 105, 125, 175]
expect reds_seen(Aim { ..straight, zoom: one_pixel / 256 }) == [0, 0, 0, 0]
expect reds_seen(Aim { ..straight, right: one_pixel / 2 }) == [0, 40, 0, 120]
expect reds_seen(Aim { ..straight, down: -one_pixel / 4 }) == [80, 160, 60, 120]

// This place is 2^32 away, so it would be in the picture again if it wrapped.
expect reds_seen(Aim { ..straight, right: 1 << 31 }) == [0, 0, 0, 0]
