import ./random_patch { random_patch }

type Width = Int where 1 <= it <= 36
type Height = Int where 1 <= it <= 20

test "a random patch gives the plain version's pixels" (seed: u64, width: Width, height: Height) {
  expect first_difference(random_patch(seed), width, height, 1) == none
}
