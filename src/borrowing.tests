import ./machine { set_of }
import ./samples { four_shades, row_of }

test "a row borrows the nearest yarns that it lacks, from both directions" {
  pairs: List<List<YarnId>> = [[0, 1], [0, 2], [0, 2], [0, 3], [0, 4], [0, 5], [4, 6]]
  sets = pairs.map(pair => set_of(pair))
  nearby = surroundings(sets).map(row => row.nearby_yarns())
  expect nearby[0] == [2, 3, 4]
  expect nearby[2] == [1, 3, 4, 5]
  expect nearby[5] == [4, 3, 2, 6]
  expect surroundings(sets[..1])[0].nearby_yarns().is_empty()
}

test "a borrowed yarn may replace any that isn't kept, unless that set is already offered" {
  row = Surroundings { set: set_of([2, 5]), departed: [1, 9, no_yarn], arriving: [no_yarn; reach] }
  palette = four_shades().repeat(3)
  all = row.variations([], [], row_of(palette), Strip.of(palette))
  expect "{all.map(candidate => yarns_in(candidate.yarns).list())}"
    == "[[1, 5], [1, 2], [5, 9], [2, 9]]"
  expect row.variations(all[..3], [], row_of(palette), Strip.of(palette)) == all[3..]
  expect row.variations([], [5], row_of(palette), Strip.of(palette)) == [all[0], all[2]]
}
