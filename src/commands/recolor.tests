import server/scenarios { CommandResult, read_file_bytes, run_command, write_file }
import ../harness {
  approved, packed_program, refusal, saved, short_report, steady, with_approved, with_tool,
}
import ../program { Setup }
import ../samples { small_program }

// The checksum is that of a file from an earlier version, so these tests show that those still
// open.
test "the approved program has the bytes that it was first saved with" {
  expect approved().last_items(4) == [0x76, 0x5e, 0x20, 0x11]
}

const approved_listing = """
  width              4
  rows               4
  carriers           3
  swaps              2
  yarns              4
  stitches          16
                     8  #1b2447 Navy
                     5  #2f6b3a Fern
                     3  #6e1a2c Claret

  thread carrier 1: Navy
  thread carrier 2: Fern
  thread carrier 3: Peat
  row 3, carrier 2: Fern -> Claret
  row 4, carrier 2: Claret -> Fern

  """

test "recolor changes one yarn, and prints and draws what show would" with scenarios {
  printed = """
    width              4
    rows               4
    carriers           3
    swaps              2
    yarns              4
    stitches          16
                       8  #1b2447 Navy
                       3  #6e1a2c Claret
                       5  #777445 Dark olive

    thread carrier 1: Navy
    thread carrier 2: Dark olive
    thread carrier 3: Peat
    row 3, carrier 2: Dark olive -> Claret
    row 4, carrier 2: Claret -> Dark olive

    """

  with_approved(() => {
    expect run_command("recolor p.knit --from Fern --to 'Dark olive' --out q.knit --preview q.png")
      == CommandResult { stdout: printed }
    expect run_command("show q.knit --preview shown.png") == CommandResult { stdout: printed }
    expect saved("q.png") == saved("shown.png")
  })
}

test "an idle yarn is changed too" with scenarios {
  with_approved(() => {
    expect run_command("recolor p.knit --from Peat --to Petrol -o q.knit")
      == CommandResult { stdout: approved_listing.replace("Peat", "Petrol") }
  })
}

test "changing a yarn that's never on a carrier writes the same program" with scenarios {
  with_approved(() => {
    expect run_command("recolor p.knit --from Petrol --to 'Dark olive' --out q.knit")
      == CommandResult { stdout: approved_listing }
    expect saved("q.knit") == approved()
  })
}

test "a yarn can be changed to one that's on another carrier" with scenarios {
  printed = """
    width              4
    rows               4
    carriers           3
    swaps              0
    yarns              3
    stitches          16
                      13  #1b2447 Navy
                       3  #6e1a2c Claret

    thread carrier 1: Navy
    thread carrier 2: Claret
    thread carrier 3: Peat

    """

  with_approved(() => {
    expect run_command("recolor p.knit --from Fern --to Navy -o q.knit")
      == CommandResult { stdout: printed }
  })
}

test "recolor refuses names that aren't two of the program's yarns" with scenarios {
  (from, to, message) = each(
    ("Fern", "petrol", "p.knit: --to names petrol, which isn't in this program's stock"),
    ("Moss", "Petrol", "p.knit: --from names Moss, which isn't in this program's stock"),
    ("Petrol", "Petrol", "--from and --to both name Petrol"),
  )

  with_approved(() => {
    expect run_command("recolor p.knit --from {from} --to {to} --out q.knit --preview q.png")
      == refusal(message)
    expect read_file_bytes("q.knit") is none and read_file_bytes("q.png") is none
  })
}

test "recolor refuses a name that two of the program's yarns have, but not the others"
    with scenarios {
  sample = small_program()
  setup = Setup { ..sample.setup, stock: sample.setup.stock + [sample.setup.stock[0]] }
  problem = "names K, which is in this program's stock more than once"
  with_tool(() => {
    write_file("p", packing.encode(Program.of(setup, sample.rows) else panic("it's valid")))
    expect run_command("recolor p --from K --to W -o q") == refusal("p: --from {problem}")
    expect run_command("recolor p --from W --to K -o q") == refusal("p: --to {problem}")
    expect read_file_bytes("q") is none
    expect run_command("recolor p --from R --to W -o q").exit_code == 0
  })
}

test "recolor refuses the files that show does, in the same words" with scenarios {
  (file, problem) = each(
    ("damaged", "the program is damaged: its checksum is wrong"),
    ("stock", "this isn't a stitch program"),
    ("missing", "no such file or folder"),
  )

  with_tool(() => {
    var damaged = approved()
    damaged[damaged.size - 6] ^= 1
    write_file("damaged", damaged)
    expect run_command("show {file}") == refusal("{file}: {problem}")
    expect run_command("recolor {file} --from Fern --to Petrol --out q.knit")
      == refusal("{file}: {problem}")
    expect read_file_bytes("q.knit") is none
  })
}

// Returns what recolor prints from the carriers on, for a program of two rows of three stitches.
fn recolored(arguments: Str) -> Text { short_report("recolor {arguments}", width: 3, rows: 2) }

test "a merge in a program with no swaps drops a carrier, and brings back no yarn" with scenarios {
  with_tool(() => {
    write_file("p.knit", steady())
    expect recolored("p.knit --from Fern --to Olive --out q.knit")
      == "carriers 3, swaps 0, yarns 3, stitches 6, 2 #1b2447 Navy, 1 #45291e Peat, "
        + "3 #77743a Olive, thread carrier 1: Olive, thread carrier 2: Navy, thread carrier 3: Peat"
    expect recolored("q.knit --from Olive --to Navy --out r.knit")
      == "carriers 2, swaps 0, yarns 2, stitches 6, 5 #1b2447 Navy, 1 #45291e Peat, "
        + "thread carrier 1: Peat, thread carrier 2: Navy"
    expect recolored("p.knit --from Peat --to Fern --out q.knit")
      == "carriers 2, swaps 0, yarns 2, stitches 6, 4 #2f6b3a Fern, 2 #1b2447 Navy, "
        + "thread carrier 1: Fern, thread carrier 2: Navy"
  })
}

test "a merge in a program with a swap threads that swap's yarn from the start" with scenarios {
  packed = packed_program(
    ["Fern", "Navy", "Peat", "Olive", "Claret"],
    ["Fern Navy Peat: 1 2 3", "Fern Navy Claret: 3 1 2"],
  )

  with_tool(() => {
    write_file("p.knit", packed)
    expect recolored("p.knit --from Fern --to Navy --out q.knit")
      == "carriers 3, swaps 0, yarns 3, stitches 6, 4 #1b2447 Navy, 1 #45291e Peat, "
        + "1 #6e1a2c Claret, thread carrier 1: Claret, thread carrier 2: Navy, thread carrier 3: Peat"
  })
}

test "a new yarn that would have moved stays on its carrier, which saves swaps" with scenarios {
  packed = packed_program(
    ["Navy", "Fern", "Peat", "Claret", "Petrol"],
    ["Navy Fern: 1 2 1", "Claret Peat: 1 2 2", "Claret Navy: 2 1 1"],
  )

  with_tool(() => {
    write_file("p.knit", packed)
    expect short_report("recolor p.knit --from Navy --to Peat -o q.knit", width: 3, rows: 3)
      == "carriers 2, swaps 1, yarns 3, stitches 9, 1 #2f6b3a Fern, 5 #45291e Peat, "
        + "3 #6e1a2c Claret, thread carrier 1: Peat, thread carrier 2: Fern, "
        + "row 2, carrier 2: Fern -> Claret"
  })
}

test "a name that two yarns that are never loaded share stays refused" with scenarios {
  packed = packed_program(["Fern", "Navy", "Peat", "Olive", "Olive"], ["Fern Navy Peat: 1 2 3"])
  with_tool(() => {
    write_file("p.knit", packed)
    expect run_command("recolor p.knit --from Fern --to Olive --out q.knit")
      == refusal("p.knit: --to names Olive, which is in this program's stock more than once")
    expect read_file_bytes("q.knit") is none
  })
}
