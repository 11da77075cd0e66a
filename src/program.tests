import ./samples { random_program, small_program }

test "the counts, worked by hand" {
  program = small_program()
  expect program.rows[2].yarns() == [3, 3, 1]
  expect program.stitch_count() == 9
  expect program.swap_count() == 3
  expect program.yarn_count() == 4
  expect program.stitches_by_yarn() == [3, 2, 2, 2]
}

test "each swap brings in a yarn that wasn't loaded" (seed: u64, carriers: CarrierCount) {
  program = random_program(seed, 3, 6, carriers)
  var arrivals = 0
  for at in 1..6 {
    arrivals += program.rows[at].loaded.count(yarn => not program.rows[at - 1].loaded.has(yarn))
  }

  expect program.swap_count() == arrivals
}

test "rows that the machine couldn't knit are refused" {
  setup = small_program().setup
  first = Row { loaded: [0, 1], stitches: [0, 1, 0] }
  second = each(
    Row { ..first, loaded: [0, 1, 2] },  // There are only two carriers.
    Row { ..first, loaded: [0] },
    Row { ..first, loaded: [0, 4] },  // There are only four yarns.
    Row { ..first, loaded: [2, 2] },
    Row { ..first, loaded: [1, 2] },  // Yarn 1 has moved.
    Row { ..first, stitches: [0, 1, 2] },
    Row { ..first, stitches: [0, 1] },
  )

  expect Program.of(setup, [first, first]) is not none
  expect Program.of(setup, [first, second]) is none
  expect Program.of(setup, []) is none
}

test "long rows are counted as they would be a stitch at a time" (
  seed: u64,
  carriers: CarrierCount,
) {
  program = random_program(seed, 150, 3, carriers)
  yarns = program.rows.flat_map(row => row.yarns())
  for yarn, count in program.stitches_by_yarn() { expect count == yarns.count(it => it == yarn) }
}
