import ./samples { small_program }

fn are_met(limits: Limits) -> Bool { limits.are_met_by(small_program()) }

test "a limit may be reached, but not passed" {
  expect are_met(Limits { max_swaps: 3 }) and not are_met(Limits { max_swaps: 2 })
  expect are_met(Limits { max_yarns: 4 }) and not are_met(Limits { max_yarns: 3 })
}

// The program loads [0, 1], [0, 2] and [3, 1].
test "a kept yarn has to be on its own carrier in every row" {
  expect are_met(Limits {})
  for yarn in 0..4 { expect not are_met(Limits { kept: [YarnId(yarn)] }) }

  whole = small_program()
  shorter = Program.of(whole.setup, copy whole.rows[..2]) else panic("its rows are valid")
  expect Limits { kept: [0] }.are_met_by(shorter)
  expect not Limits { kept: [0, 1] }.are_met_by(shorter)

  first = Program.of(whole.setup, copy whole.rows[..1]) else panic("its row is valid")
  expect Limits { kept: [0, 1] }.are_met_by(first)
  expect not Limits { kept: [1, 0] }.are_met_by(first)
}
