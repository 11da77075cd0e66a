import crc
import server/scenarios { CommandResult, run_command, write_file }
import ../harness {
  knit_small, packed_program, short_report, refusal, saved, small_summary, with_tool,
}

test "show gives knit's counts and preview from the file alone, and lists the swaps"
    with scenarios {
  sheet = """
    thread carrier 1: Black
    thread carrier 2: White
    row 2, carrier 2: White -> Red
    row 3, carrier 1: Black -> White
    row 3, carrier 2: Red -> Blue
    """

  with_tool(() => {
    expect run_command("{knit_small} --swap-cost 5 -o out --preview first.png").exit_code == 0
    expect run_command("show out --preview again.png")
      == CommandResult { stdout: "{small_summary}\n{sheet}\n" }
    expect saved("again.png") == saved("first.png")
  })
}

test "an idle yarn is counted, one that comes back counts once, and the rest don't" with scenarios {
  packed = packed_program(
    ["Black", "Navy", "Fern", "Peat"],
    ["Black Navy: 1 1", "Fern Navy: 1 1", "Black Navy: 1 1"],
  )

  printed = """
    width              2
    rows               3
    carriers           2
    swaps              2
    yarns              3
    stitches           6
                       4  #16161a Black
                       2  #2f6b3a Fern

    thread carrier 1: Black
    thread carrier 2: Navy
    row 2, carrier 1: Black -> Fern
    row 3, carrier 1: Fern -> Black

    """

  with_tool(() => {
    write_file("p.knit", packed)
    expect run_command("show p.knit") == CommandResult { stdout: printed }
  })
}

test "swaps in one row are listed by carrier, and a stitch may take three bits" with scenarios {
  packed = packed_program(
    ["Navy", "Fern", "Peat", "Claret", "Petrol", "Black", "Olive"],
    [
      "Navy Fern Peat Claret Petrol: 5 1 2 3",
      "Navy Olive Peat Black Petrol: 2 4 1 5",
      "Navy Olive Peat Black Petrol: 3 1 2 1",
    ],
  )

  with_tool(() => {
    write_file("p.knit", packed)
    expect short_report("show p.knit", width: 4, rows: 3)
      == "carriers 5, swaps 2, yarns 7, stitches 12, 4 #1b2447 Navy, 1 #2f6b3a Fern, "
        + "2 #45291e Peat, 2 #1d5f6e Petrol, 1 #16161a Black, 2 #77743a Olive, "
        + "thread carrier 1: Navy, thread carrier 2: Fern, thread carrier 3: Peat, "
        + "thread carrier 4: Claret, thread carrier 5: Petrol, "
        + "row 2, carrier 2: Fern -> Olive, row 2, carrier 4: Claret -> Black"
  })
}

test "show refuses a program in which a yarn moves to another carrier" with scenarios {
  packed =
    packed_program(["Navy", "Fern", "Peat", "Claret"], ["Navy Fern: 1 2 1", "Claret Peat: 1 2 2"])

  // The last row ends with two bytes for each new yarn, and one of stitches. Claret becomes Fern.
  var body = copy packed[..packed.size - 4]
  body[body.size - 5] = 1
  with_tool(() => {
    write_file("p.knit", concat([body, crc.crc32(0, body).le_bytes()]))
    expect run_command("show p.knit")
      == refusal("p.knit: the program has a row that the machine can't knit")
  })
}

test "show refuses a damaged program, and won't draw over a good one" with scenarios {
  with_tool(() => {
    expect run_command("{knit_small} -o out").exit_code == 0
    write_file("cut", saved("out")[..40])
    expect run_command("show cut") == refusal("cut: the program is damaged: its checksum is wrong")
    expect run_command("show out --preview out") == refusal("out: writing this would overwrite out")
  })
}
