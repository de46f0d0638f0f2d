fn joined(steps: [(Int, Int)]) -> List<List<Int>> { join(Map.of_pairs(steps)) }

test "an open chain is followed from its start, whichever step comes first" {
  expect joined([(2, 3), (3, 4), (1, 2)]) == [[1, 2, 3, 4]]
}

test "a loop ends where it began, and comes after the open chains" {
  expect joined([(5, 6), (1, 2), (7, 5), (6, 7)]) == [[1, 2], [5, 6, 7, 5]]
}
