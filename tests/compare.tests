import ./random_patch { random_patch }

type Width = Int where 1 <= it <= 36
type Height = Int where 1 <= it <= 20

test "a random patch gives the plain version's pixels" (seed: u64, width: Width, height: Height) {
  expect first_difference(random_patch(seed), width, height, 5) == none
}

test "each wave has the plain version's level at every phase" {
  wave = each("sine", "triangle", "saw", "square")
  expect first_difference("screen = {wave} across=1", 256, 1, 1) == none
}
