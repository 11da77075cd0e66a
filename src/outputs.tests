import server/scenarios {
  check_all_or_nothing, check_concurrent, read_file_bytes, run_command, write_file,
}
import ./harness {
  approved, artwork, knit_small, packed_program, refusal, saved, short_report, stock_text,
  with_approved, with_tool,
}
import ./program { Row, Setup, StitchShape }
import ./samples { small_program }

test "reading back refuses bytes that hold any other program" {
  planned = small_program()
  packed = packing.encode(planned)
  expect read_back(packed, planned) == planned
  expect read_back(packed[..packed.size - 1], planned) is none

  (setup, rows) = (planned.setup, planned.rows)
  (other_setup, other_rows) = each(
    (Setup { ..setup, stitch: StitchShape { width: 3, height: 4 } }, rows),
    (Setup { ..setup, stock: setup.stock.reversed() }, rows),
    (setup, copy rows[..2]),
    (setup, rows + rows[2..]),
    (setup, [Row { ..rows[0], stitches: [1, 1, 0] }] + rows[1..]),
    (setup, rows[..2] + [Row { ..rows[2], stitches: [0, 0, 0] }]),
    (setup, rows[..2] + [Row { ..rows[2], loaded: [1, 3] }]),
  )

  other = Program.of(other_setup, other_rows) else panic("the other program is valid too")
  expect read_back(packing.encode(other), planned) is none
}

test "an input is never overwritten" with scenarios {
  with_tool(() => {
    expect run_command("{knit_small} -o ./art.png")
      == refusal("./art.png: writing this would overwrite art.png")
    expect run_command("{knit_small} -o stock")
      == refusal("stock: writing this would overwrite stock")
    for other in ["art.png", "stock", "out"] {
      expect run_command("{knit_small} -o out --preview ./{other}")
        == refusal("./{other}: writing this would overwrite {other}")
    }

    expect saved("art.png") == artwork and saved("stock") == stock_text.bytes
  })
}

test "a program that can't be saved isn't reported" with scenarios {
  with_tool(() => {
    result = run_command("{knit_small} -o nowhere/out")
    expect result.exit_code == 3 and result.stdout == ""
  })
}

test "whatever fails, the program is the old one or the new one" with scenarios {
  with_tool(() => {
    expect run_command("{knit_small} -o out").exit_code == 0
    check_all_or_nothing("{knit_small} --swap-cost 5 -o out")
  })
}

test "two runs at once leave one whole program" with scenarios {
  with_tool(() => check_concurrent("{knit_small} -o out", "{knit_small} --swap-cost 5 -o out"))
}

const fern_to_petrol = "recolor p.knit --from Fern --to Petrol"

test "recolor's outputs are refused as knit's are" with scenarios {
  with_approved(() => {
    for outputs in ["-o ./p.knit", "-o q.knit --preview ./p.knit"] {
      expect run_command("{fern_to_petrol} {outputs}")
        == refusal("./p.knit: writing this would overwrite p.knit")
    }

    expect saved("p.knit") == approved() and read_file_bytes("q.knit") is none

    // The program is saved first, so it stays if its preview is refused or can't be written.
    expect run_command("{fern_to_petrol} -o q.knit --preview ./q.knit")
      == refusal("./q.knit: writing this would overwrite q.knit")
    for outputs in ["-o nowhere/q.knit", "-o r.knit --preview nowhere/r.png"] {
      result = run_command("{fern_to_petrol} {outputs}")
      expect result.exit_code == 3 and result.stdout == "" and result.stderr.contains("nowhere")
    }

    expect run_command("show q.knit").exit_code == 0 and saved("r.knit") == saved("q.knit")
  })
}

test "only the last --out counts, and the program that was read is left as it was" with scenarios {
  navy_to_fern = "recolor p.knit --from Navy --to Fern"
  with_tool(() => {
    write_file(
      "p.knit",
      packed_program(["Navy", "Fern", "Peat"], ["Navy Fern: 1 2 2", "Navy Fern: 2 1 1"]),
    )
    expect short_report("{navy_to_fern} --out p.knit --out q.knit", width: 3, rows: 2)
      == "carriers 1, swaps 0, yarns 1, stitches 6, 6 #2f6b3a Fern, thread carrier 1: Fern"
    expect run_command("{navy_to_fern} --out ./p.knit")
      == refusal("./p.knit: writing this would overwrite p.knit")
    expect short_report("show p.knit", width: 3, rows: 2)
      == "carriers 2, swaps 0, yarns 2, stitches 6, 3 #1b2447 Navy, 3 #2f6b3a Fern, "
        + "thread carrier 1: Navy, thread carrier 2: Fern"
  })
}

test "whatever fails, a recolored program is the old one or the new one" with scenarios {
  with_approved(() => {
    write_file("q.knit", approved())
    check_all_or_nothing("{fern_to_petrol} -o q.knit")
  })
}
