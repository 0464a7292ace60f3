expect sort([]) == :ordered([])
expect sort([[1, 2], [2], []]) == :ordered([2, 1, 0])
expect sort([[0]]) == :looped([0])

// What only leads into a loop isn't named as part of it.
expect sort([[1], [2], [3], [1]]) == :looped([1, 2, 3])

test "a long chain is sorted, with each member once" {
  size = 100_000
  needs = List<List<Size>>.filled_by(size, n => if n + 1 < size { [n + 1] } else { [] })
  expect sort(needs) == :ordered(List<Size>.filled_by(size, n => size - 1 - n))
}
