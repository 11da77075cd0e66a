import server/scenarios { CommandResult, run_command, write_file }
import ../harness { knit_small, packed_program, refusal, saved, small_summary, with_tool }

test "show gives knit's counts and preview from the file alone, and lists the swaps"
    with scenarios {
  sheet = """
    thread carrier 1: Black
    thread carrier 2: White
    row 2, carrier 2: White -> Red
    row 3, carrier 1: Black -> White
    row 3, carrier 2: Red -> Blue
    """

  with_tool(() => {
    expect run_command("{knit_small} --swap-cost 5 -o out --preview first.png").exit_code == 0
    expect run_command("show out --preview again.png")
      == CommandResult { stdout: "{small_summary}\n{sheet}\n" }
    expect saved("again.png") == saved("first.png")
  })
}

test "an idle yarn is counted, one that comes back counts once, and the rest don't" with scenarios {
  packed = packed_program(
    ["Black", "Navy", "Fern", "Peat"],
    ["Black Navy: 1 1", "Fern Navy: 1 1", "Black Navy: 1 1"],
  )

  printed = """
    width              2
    rows               3
    carriers           2
    swaps              2
    yarns              3
    stitches           6
                       4  #16161a Black
                       2  #2f6b3a Fern

    thread carrier 1: Black
    thread carrier 2: Navy
    row 2, carrier 1: Black -> Fern
    row 3, carrier 1: Fern -> Black

    """

  with_tool(() => {
    write_file("p.knit", packed)
    expect run_command("show p.knit") == CommandResult { stdout: printed }
  })
}

test "show refuses a damaged program, and won't draw over a good one" with scenarios {
  with_tool(() => {
    expect run_command("{knit_small} -o out").exit_code == 0
    write_file("cut", saved("out")[..40])
    expect run_command("show cut") == refusal("cut: the program is damaged: its checksum is wrong")
    expect run_command("show out --preview out") == refusal("out: writing this would overwrite out")
  })
}
