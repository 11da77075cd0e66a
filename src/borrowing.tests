test "a row borrows the nearest yarns that it lacks, from both directions" {
  sets: List<YarnSet> = [[0, 1], [0, 2], [0, 2], [0, 3], [0, 4], [0, 5], [4, 6]]
  nearby = nearby_yarns(sets)
  expect nearby[0] == [2, 3, 4]
  expect nearby[2] == [1, 3, 4, 5]
  expect nearby[5] == [4, 3, 2, 6]
  expect nearby_yarns(sets[..1])[0].is_empty()
}

test "a borrowed yarn may replace any other" {
  expect "{variations([2, 5], [1, 9])}" == "[[1, 5], [1, 2], [5, 9], [2, 9]]"
}
