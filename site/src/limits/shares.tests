test "an earlier part gives one up, if that makes the total larger" {
  expect share_out([[0, 2, 3, 4], [0, 2, 3]], 5) == [3, 2]
  expect share_out([[0, 2, 3, 4], [0, 2, 3]], 4) == [4, 0]
  expect share_out([[0, 2, 3, 4], [0, 2, 3]], 1) == [0, 0]
  expect share_out([[0, 2, 3, 4], [1, 2, 3]], 99) == [4, 3]
}

test "only the totals that can be made are listed" {
  expect totals_of([[1], [0, 3, 4], [0, 3]], 7) == [1, 4, 5, 7]
  expect totals_of([], 7) == [0]
  expect totals_of([[2]], 1) == []
}
