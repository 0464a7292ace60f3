// The reds of a picture that's two pixels square, with its border and the spare line below it.
const picture: List<u32> = [0, 0, 0, 0, 0, 40, 80, 0, 0, 120, 240, 0] + List.filled(9, u32(0))

const straight = Aim { zoom: one_pixel, turn: 0, right: 0, down: 0 }

fn reds_seen(aim: Aim) -> List<u8> {
  camera = Camera.new(2, 2, aim)
  var bank = List<Row>.filled(3, [[0; 64]; 16])
  camera.scan(edit bank, [0, 1, 2], picture, 4, 0, 0, 1)
  [0, 8, 1, 9].map(dot => bank[0][0][dot])
}

expect reds_seen(straight) == [40, 80, 120, 240]
expect reds_seen(Aim { ..straight, turn: 90 * one_pixel }) == [120, 40, 240, 80]
expect reds_seen(Aim { ..straight, zoom: 2 * one_pixel }) == [75, 105, 125, 175]
expect reds_seen(Aim { ..straight, zoom: one_pixel / 256 }) == [0, 0, 0, 0]
expect reds_seen(Aim { ..straight, right: one_pixel / 2 }) == [0, 40, 0, 120]
expect reds_seen(Aim { ..straight, down: -one_pixel / 4 }) == [80, 160, 60, 120]

// This place is 2^32 away, so it would be in the picture again if it wrapped.
expect reds_seen(Aim { ..straight, right: 1 << 31 }) == [0, 0, 0, 0]
