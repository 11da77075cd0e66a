// These tests run the real main on a simulated machine.

import random
import server/scenarios {
  CommandResult, check_all_or_nothing, check_concurrent, read_file_bytes, run_command, write_file,
}
import ./program { Row, Setup, StitchShape }
import ./color { Rgb }
import ./machine { YarnId }
import ./packing
import ./png
import ./preview
import ./stock { Yarn }
import ./samples { picture_of, small_program }

// From the bottom up, its three lines are KWK, KRR and BBW.
const artwork: [u8] = embed "../test/small.png"
const stock_text = "#000000 Black\n#ffffff White\n#ff0000 Red\n#00ff00 Green\n#0000ff Blue\n"
const knit_small = "knit art.png --yarns stock --width 3 --stitch 1:1 --carriers 2"

const small_summary = """
  width              3
  rows               3
  carriers           2
  swaps              3
  yarns              4
  stitches           9
                     3  #000000 Black
                     2  #ffffff White
                     2  #ff0000 Red
                     2  #0000ff Blue

  """

fn with_tool(scene: fn()) {
  scenarios.run(main, autostart: false, files: [("stock", stock_text)], () => {
    write_file("art.png", artwork)
    scene()
  })
}

fn refusal(message: Str) -> CommandResult {
  CommandResult { exit_code: 2, stderr: "yarnfit: {message}\n" }
}

fn saved(path: Str) -> List<u8> { read_file_bytes(path) else panic("the file wasn't written") }

// Runs a command that has to report a program of this size, and returns the rest of its report on
// one line.
fn short_report(command: Str, width: Int, rows: Int) -> Text {
  result = run_command(command)
  expect result.exit_code == 0
  sizes = "width{"{width}".pad_start(15)}\nrows{"{rows}".pad_start(16)}\n"
  expect result.stdout.starts_with(sizes)
  lines = result.stdout.lines()[2..].filter(line => not line.is_empty())
  lines.map(line => line.words().list().join(" ")).join(", ")
}

const named_colors = """
  #16161a Black
  #1b2447 Navy
  #2f6b3a Fern
  #6e1a2c Claret
  #1d5f6e Petrol
  #45291e Peat
  #77743a Olive
  #777445 Dark olive
  """

// Packs a program whose stock has these of the named colors. A row such as "Navy Fern: 1 2 2" has
// the yarn on each carrier, and then each stitch's carrier, from 1.
fn packed_program(names: [Str], rows: [Str]) -> List<u8> {
  known = stock.parse(named_colors) catch _ { panic("the named colors are a stock list") }
  yarns = names.map(name => known.first_where(yarn => yarn.name == name) else panic("it's named"))
  knitted = rows.map(row => {
    (loaded, some(stitches)) = row.cut(':') else panic("a row has a colon")
    Row {
      loaded: loaded.words().map(name => YarnId(names.find(name) else panic("it's in stock"))),
      stitches: stitches.words().map(carrier => carrier[0] - '1'),
    }
  })

  setup = Setup {
    width: knitted[0].stitches.size,
    stitch: StitchShape { width: 4, height: 3 },
    carriers: knitted[0].loaded.size,
    stock: yarns,
  }

  packing.encode(Program.of(setup, knitted) else panic("the sample is valid"))
}

test "knit writes a program, and reports its counts" with scenarios {
  with_tool(() => {
    expect run_command("{knit_small} --swap-cost 5 -o out")
      == CommandResult { stdout: small_summary + "error              0\ncost              15\n" }

    program = packing.decode(saved("out")) catch _ { panic("the program is damaged") }
    expect program.rows.map(row => row.yarns()) == [[0, 1, 0], [0, 2, 2], [4, 4, 1]]
  })
}

test "the preview is drawn from the saved program" with scenarios {
  with_tool(() => {
    expect run_command("{knit_small} -o out --preview out.png").exit_code == 0
    program = packing.decode(saved("out")) catch _ { panic("the program is damaged") }
    expect saved("out.png") == png.encode(preview.draw(program))
  })
}

test "show gives knit's counts and preview from the file alone, and lists the swaps"
    with scenarios {
  sheet = """
    thread carrier 1: Black
    thread carrier 2: White
    row 2, carrier 2: White -> Red
    row 3, carrier 1: Black -> White
    row 3, carrier 2: Red -> Blue
    """

  with_tool(() => {
    expect run_command("{knit_small} --swap-cost 5 -o out --preview first.png").exit_code == 0
    expect run_command("show out --preview again.png")
      == CommandResult { stdout: "{small_summary}\n{sheet}\n" }
    expect saved("again.png") == saved("first.png")
  })
}

test "an idle yarn is counted, one that comes back counts once, and the rest don't" with scenarios {
  packed = packed_program(
    ["Black", "Navy", "Fern", "Peat"],
    ["Black Navy: 1 1", "Fern Navy: 1 1", "Black Navy: 1 1"],
  )

  printed = """
    width              2
    rows               3
    carriers           2
    swaps              2
    yarns              3
    stitches           6
                       4  #16161a Black
                       2  #2f6b3a Fern

    thread carrier 1: Black
    thread carrier 2: Navy
    row 2, carrier 1: Black -> Fern
    row 3, carrier 1: Fern -> Black

    """

  with_tool(() => {
    write_file("p.knit", packed)
    expect run_command("show p.knit") == CommandResult { stdout: printed }
  })
}

test "show refuses a damaged program, and won't draw over a good one" with scenarios {
  with_tool(() => {
    expect run_command("{knit_small} -o out").exit_code == 0
    write_file("cut", saved("out")[..40])
    expect run_command("show cut") == refusal("cut: the program is damaged: its checksum is wrong")
    expect run_command("show out --preview out") == refusal("out: writing this would overwrite out")
  })
}

// Knits stripes that are Black, Black, Black, White, White, Red and Black from the
// bottom up, and returns the report's lines from the carriers on.
fn knit_stripes(options: Str) -> Text {
  write_file("four", "#000000 Black\n#ffffff White\n#ff0000 Red\n#0000ff Blue\n")
  lines = ["#000000", "#ff0000", "#ffffff", "#ffffff", "#000000", "#000000", "#000000"]
  pixels = lines.flat_map(line => List.filled(4, Rgb.parse(line) else panic("it's a color")))
  write_file("stripes.png", png.encode(picture_of(4, pixels)))
  short_report("knit stripes.png --yarns four -o out --width 4 --stitch 1:1 {options}", 4, 7)
}

fn loading_sheet() -> Text {
  (_, some(sheet)) = run_command("show out").stdout.cut_text("\n\n") else panic("it's shown")
  sheet
}

test "a kept yarn holds a carrier, even if no stitch uses it" with scenarios {
  with_tool(() => {
    expect knit_stripes("--carriers 2 --keep Blue")
      == "carriers 2, swaps 3, yarns 4, stitches 28, 16 #000000 Black, 8 #ffffff White, "
        + "4 #ff0000 Red, error 0, cost 30000"
  })
}

test "a limit on swaps is kept, by the yarn that does best over the rows that are left"
    with scenarios {
  with_tool(() => {
    expect knit_stripes("--carriers 1 --max-swaps 1")
      == "carriers 1, swaps 1, yarns 2, stitches 28, 12 #000000 Black, 16 #ffffff White, "
        + "error 109992, cost 119992"
  })
}

test "with fewer yarns allowed than carriers, fewer carriers are used" with scenarios {
  with_tool(() => {
    expect knit_stripes("--carriers 4 --max-yarns 2")
      == "carriers 2, swaps 0, yarns 2, stitches 28, 16 #000000 Black, 12 #ffffff White, "
        + "error 31592, cost 31592"
    program = packing.decode(saved("out")) catch _ { panic("the program is damaged") }
    expect program.setup.stock.size == 4
  })
}

test "the three limits work together" with scenarios {
  with_tool(() => {
    expect knit_stripes("--carriers 2 --keep Blue --max-yarns 3 --max-swaps 1")
      == "carriers 2, swaps 1, yarns 3, stitches 28, 12 #000000 Black, 12 #ffffff White, "
        + "4 #0000ff Blue, error 78068, cost 88068"
    expect loading_sheet()
      == "thread carrier 1: Blue\nthread carrier 2: Black\nrow 4, carrier 2: Black -> White\n"
    program = packing.decode(saved("out")) catch _ { panic("the program is damaged") }
    expect program.rows[6].yarns() == [3, 3, 3, 3]
  })
}

test "a limit that's out of range is refused by name, before the artwork is read" with scenarios {
  (option, number) =
    each(("--max-swaps", -1), ("--max-swaps", 1001), ("--max-yarns", 0), ("--max-yarns", 65_536))
  with_tool(() => {
    result = run_command("knit missing.png --yarns stock -o out {option} {number}")
    expect result.exit_code == 2 and result.stdout == "" and result.stderr.contains(option)
    expect read_file_bytes("out") is none
  })
}

test "kept yarns take the first carriers, in the order given" with scenarios {
  with_tool(() => {
    _ = knit_stripes("--keep Red --keep Blue --keep White")
    expect loading_sheet()
      == "thread carrier 1: Red\nthread carrier 2: Blue\nthread carrier 3: White\n"
        + "thread carrier 4: Black\n"
  })
}

test "a kept yarn wins its stitches from another of its color" with scenarios {
  (options, name) = each(
    ("--keep 'Red cotton'", "Red cotton"),
    ("", "Red wool"),
    ("--keep 'Red cotton' --keep 'Red wool'", "Red wool"),
  )

  with_tool(() => {
    write_file("reds", "#ff0000 Red wool\n#ff0000 Red cotton\n#ffffff White\n#000000 Black\n")
    write_file("red.png", png.encode(picture_of(4, List.filled(16, Rgb {
      red: 255,
      green: 0,
      blue: 0,
    }))))

    result = run_command("knit red.png --yarns reds --width 4 --stitch 1:1 -o out {options}")
    expect result.exit_code == 0 and result.stdout.contains(" 16  #ff0000 {name}\n")
  })
}

// The artwork is missing, so reading it first would give a different message.
test "yarns that can't be kept are refused before the artwork is read" with scenarios {
  three = "--keep Red --keep Blue --keep Black"
  (options, message) = each(
    ("--keep Black --keep blue", "stock: --keep names blue, which isn't in this stock"),
    ("--keep Red --keep Red", "--keep names Red twice"),
    ("--carriers 2 --max-yarns 3 {three}", "3 yarns are kept, but --carriers is 2"),
    ("--carriers 3 --max-yarns 2 {three}", "3 yarns are kept, but --max-yarns is 2"),
    ("--carriers 2 --max-yarns 1 {three}", "3 yarns are kept, but --carriers is 2"),
  )

  with_tool(() => {
    expect run_command("knit missing.png --yarns stock -o out {options}") == refusal(message)
    expect read_file_bytes("out") is none
  })
}

test "bad input is refused, and nothing is written" with scenarios {
  with_tool(() => {
    write_file("typo", "#000000 Black\n#fff White\n")
    expect run_command("knit x --yarns stock -o out") == refusal("x: no such file or folder")
    expect run_command("knit no/x --yarns stock -o out") == refusal("no/x: no such file or folder")
    expect run_command("knit stock --yarns stock -o out") == refusal("stock: this isn't a PNG file")
    expect run_command("knit art.png --yarns art.png -o out")
      == refusal("art.png: this isn't UTF-8 text")
    expect run_command("knit art.png --yarns typo -o out")
      == refusal("typo: line 2: expected a color and a name, as in `#b3202c Holly red`")
    expect run_command("knit art.png --yarns stock -o out --width 32768 --stitch 2:1")
      == refusal("art.png: this needs 65536 rows, and a program holds 65535")

    for option in [
      "width 0", "width 65536", "carriers 0", "carriers 9", "swap-cost 0", "stitch 4", "stitch 0:1",
      "stitch 1:256",
    ] {
      expect run_command("knit art.png --yarns stock -o out --{option}").exit_code == 2
    }

    expect read_file_bytes("out") is none
  })
}

// It has no pixels, so reading them first would give a different message.
test "artwork that needs too many rows is refused before its pixels are read" with scenarios {
  with_tool(() => {
    write_file("tall.png", png.file_of(1000, 1_000_000, []))
    expect run_command("knit tall.png --yarns stock -o out")
      == refusal("tall.png: this needs 266667 rows, and a program holds 65535")
  })
}

test "an input is never overwritten" with scenarios {
  with_tool(() => {
    expect run_command("{knit_small} -o ./art.png")
      == refusal("./art.png: writing this would overwrite art.png")
    expect run_command("{knit_small} -o stock")
      == refusal("stock: writing this would overwrite stock")
    for other in ["art.png", "stock", "out"] {
      expect run_command("{knit_small} -o out --preview ./{other}")
        == refusal("./{other}: writing this would overwrite {other}")
    }

    expect saved("art.png") == artwork and saved("stock") == stock_text.bytes
  })
}

test "a program that can't be saved isn't reported" with scenarios {
  with_tool(() => {
    result = run_command("{knit_small} -o nowhere/out")
    expect result.exit_code == 3 and result.stdout == ""
  })
}

test "whatever fails, the program is the old one or the new one" with scenarios {
  with_tool(() => {
    expect run_command("{knit_small} -o out").exit_code == 0
    check_all_or_nothing("{knit_small} --swap-cost 5 -o out")
  })
}

test "two runs at once leave one whole program" with scenarios {
  with_tool(() => check_concurrent("{knit_small} -o out", "{knit_small} --swap-cost 5 -o out"))
}

// Peat is threaded but idle, and Petrol and Dark olive are only in the stock.
fn approved() -> List<u8> {
  packed_program(
    ["Navy", "Fern", "Claret", "Petrol", "Peat", "Dark olive"],
    [
      "Navy Fern Peat: 1 2 2 1",
      "Navy Fern Peat: 2 2 1 1",
      "Navy Claret Peat: 1 2 2 2",
      "Navy Fern Peat: 1 1 2 1",
    ],
  )
}

// The checksum is that of a file from an earlier version, so these tests show that those still
// open.
test "the approved program has the bytes that it was first saved with" {
  expect approved().last_items(4) == [0x76, 0x5e, 0x20, 0x11]
}

const approved_listing = """
  width              4
  rows               4
  carriers           3
  swaps              2
  yarns              4
  stitches          16
                     8  #1b2447 Navy
                     5  #2f6b3a Fern
                     3  #6e1a2c Claret

  thread carrier 1: Navy
  thread carrier 2: Fern
  thread carrier 3: Peat
  row 3, carrier 2: Fern -> Claret
  row 4, carrier 2: Claret -> Fern

  """

const fern_to_petrol = "recolor p.knit --from Fern --to Petrol"

fn with_approved(scene: fn()) {
  with_tool(() => {
    write_file("p.knit", approved())
    scene()
  })
}

test "recolor changes one yarn, and prints and draws what show would" with scenarios {
  printed = """
    width              4
    rows               4
    carriers           3
    swaps              2
    yarns              4
    stitches          16
                       8  #1b2447 Navy
                       3  #6e1a2c Claret
                       5  #777445 Dark olive

    thread carrier 1: Navy
    thread carrier 2: Dark olive
    thread carrier 3: Peat
    row 3, carrier 2: Dark olive -> Claret
    row 4, carrier 2: Claret -> Dark olive

    """

  with_approved(() => {
    expect run_command("recolor p.knit --from Fern --to 'Dark olive' --out q.knit --preview q.png")
      == CommandResult { stdout: printed }
    expect run_command("show q.knit --preview shown.png") == CommandResult { stdout: printed }
    expect saved("q.png") == saved("shown.png")
  })
}

test "an idle yarn is changed too" with scenarios {
  with_approved(() => {
    expect run_command("recolor p.knit --from Peat --to Petrol -o q.knit")
      == CommandResult { stdout: approved_listing.replace("Peat", "Petrol") }
  })
}

test "changing a yarn that's never on a carrier writes the same program" with scenarios {
  with_approved(() => {
    expect run_command("recolor p.knit --from Petrol --to 'Dark olive' --out q.knit")
      == CommandResult { stdout: approved_listing }
    expect saved("q.knit") == approved()
  })
}

test "a yarn can be changed to one that's on another carrier" with scenarios {
  printed = """
    width              4
    rows               4
    carriers           3
    swaps              0
    yarns              3
    stitches          16
                      13  #1b2447 Navy
                       3  #6e1a2c Claret

    thread carrier 1: Navy
    thread carrier 2: Claret
    thread carrier 3: Peat

    """

  with_approved(() => {
    expect run_command("recolor p.knit --from Fern --to Navy -o q.knit")
      == CommandResult { stdout: printed }
  })
}

test "recolor refuses names that aren't two of the program's yarns" with scenarios {
  (from, to, message) = each(
    ("Fern", "petrol", "p.knit: --to names petrol, which isn't in this program's stock"),
    ("Moss", "Petrol", "p.knit: --from names Moss, which isn't in this program's stock"),
    ("Petrol", "Petrol", "--from and --to both name Petrol"),
  )

  with_approved(() => {
    expect run_command("recolor p.knit --from {from} --to {to} --out q.knit --preview q.png")
      == refusal(message)
    expect read_file_bytes("q.knit") is none and read_file_bytes("q.png") is none
  })
}

test "recolor refuses a name that two of the program's yarns have, but not the others"
    with scenarios {
  sample = small_program()
  setup = Setup { ..sample.setup, stock: sample.setup.stock + [sample.setup.stock[0]] }
  problem = "names K, which is in this program's stock more than once"
  with_tool(() => {
    write_file("p", packing.encode(Program.of(setup, sample.rows) else panic("it's valid")))
    expect run_command("recolor p --from K --to W -o q") == refusal("p: --from {problem}")
    expect run_command("recolor p --from W --to K -o q") == refusal("p: --to {problem}")
    expect read_file_bytes("q") is none
    expect run_command("recolor p --from R --to W -o q").exit_code == 0
  })
}

test "recolor refuses the files that show does, in the same words" with scenarios {
  (file, problem) = each(
    ("damaged", "the program is damaged: its checksum is wrong"),
    ("stock", "this isn't a stitch program"),
    ("missing", "no such file or folder"),
  )

  with_tool(() => {
    var damaged = approved()
    damaged[damaged.size - 6] ^= 1
    write_file("damaged", damaged)
    expect run_command("show {file}") == refusal("{file}: {problem}")
    expect run_command("recolor {file} --from Fern --to Petrol --out q.knit")
      == refusal("{file}: {problem}")
    expect read_file_bytes("q.knit") is none
  })
}

test "recolor's outputs are refused as knit's are" with scenarios {
  with_approved(() => {
    for outputs in ["-o ./p.knit", "-o q.knit --preview ./p.knit"] {
      expect run_command("{fern_to_petrol} {outputs}")
        == refusal("./p.knit: writing this would overwrite p.knit")
    }

    expect saved("p.knit") == approved() and read_file_bytes("q.knit") is none

    // The program is saved first, so it stays if its preview is refused or can't be written.
    expect run_command("{fern_to_petrol} -o q.knit --preview ./q.knit")
      == refusal("./q.knit: writing this would overwrite q.knit")
    for outputs in ["-o nowhere/q.knit", "-o r.knit --preview nowhere/r.png"] {
      result = run_command("{fern_to_petrol} {outputs}")
      expect result.exit_code == 3 and result.stdout == ""
    }

    expect run_command("show q.knit").exit_code == 0 and saved("r.knit") == saved("q.knit")
  })
}

test "whatever fails, a recolored program is the old one or the new one" with scenarios {
  with_approved(() => {
    write_file("q.knit", approved())
    check_all_or_nothing("{fern_to_petrol} -o q.knit")
  })
}

// Fern, Navy and Peat are threaded, with no swaps. Olive and Claret are only in the stock.
fn steady() -> List<u8> {
  packed_program(
    ["Fern", "Navy", "Peat", "Olive", "Claret"],
    ["Fern Navy Peat: 1 2 3", "Fern Navy Peat: 1 1 2"],
  )
}

// Returns what recolor prints from the carriers on, for a program of two rows of three stitches.
fn recolored(arguments: Str) -> Text { short_report("recolor {arguments}", width: 3, rows: 2) }

test "a merge in a program with no swaps drops a carrier, and brings back no yarn" with scenarios {
  with_tool(() => {
    write_file("p.knit", steady())
    expect recolored("p.knit --from Fern --to Olive --out q.knit")
      == "carriers 3, swaps 0, yarns 3, stitches 6, 2 #1b2447 Navy, 1 #45291e Peat, "
        + "3 #77743a Olive, thread carrier 1: Olive, thread carrier 2: Navy, thread carrier 3: Peat"
    expect recolored("q.knit --from Olive --to Navy --out r.knit")
      == "carriers 2, swaps 0, yarns 2, stitches 6, 5 #1b2447 Navy, 1 #45291e Peat, "
        + "thread carrier 1: Peat, thread carrier 2: Navy"
    expect recolored("p.knit --from Peat --to Fern --out q.knit")
      == "carriers 2, swaps 0, yarns 2, stitches 6, 4 #2f6b3a Fern, 2 #1b2447 Navy, "
        + "thread carrier 1: Fern, thread carrier 2: Navy"
  })
}

test "a merge in a program with a swap threads that swap's yarn from the start" with scenarios {
  packed = packed_program(
    ["Fern", "Navy", "Peat", "Olive", "Claret"],
    ["Fern Navy Peat: 1 2 3", "Fern Navy Claret: 3 1 2"],
  )

  with_tool(() => {
    write_file("p.knit", packed)
    expect recolored("p.knit --from Fern --to Navy --out q.knit")
      == "carriers 3, swaps 0, yarns 3, stitches 6, 4 #1b2447 Navy, 1 #45291e Peat, "
        + "1 #6e1a2c Claret, thread carrier 1: Claret, thread carrier 2: Navy, thread carrier 3: Peat"
  })
}

test "a name that two yarns that are never loaded share stays refused" with scenarios {
  packed = packed_program(["Fern", "Navy", "Peat", "Olive", "Olive"], ["Fern Navy Peat: 1 2 3"])
  with_tool(() => {
    write_file("p.knit", packed)
    expect run_command("recolor p.knit --from Fern --to Olive --out q.knit")
      == refusal("p.knit: --to names Olive, which is in this program's stock more than once")
    expect read_file_bytes("q.knit") is none
  })
}

test "a second --from, --to or --yarns is refused, and nothing is written" with scenarios {
  (command, option) = each(
    ("recolor p.knit --from Fern --to Olive --from Navy --to Claret", "--from"),
    ("recolor p.knit --from Fern --to Olive --to Olive", "--to"),
    ("knit art.png --yarns wool.txt --yarns cotton.txt", "--yarns"),
  )

  with_tool(() => {
    write_file("p.knit", steady())
    write_file("wool.txt", "#000000 Black\n#ffffff White\n")
    write_file("cotton.txt", "#ff0000 Red\n#0000ff Blue\n")
    expect run_command("{command} --out q.knit") == refusal("{option} can only be given once")
    expect read_file_bytes("q.knit") is none
  })
}

// Gives each option up to three times, joined to its value or not, in any order.
test "a run either names a repeated --from, --to or --yarns, or does as if nothing was repeated" (
  seed: u64,
) with scenarios {
  var rng = random.new(seed)
  (command, source, options) = [
    ("recolor", "p.knit", "--from=Fern --to=Olive --out=q.knit --preview=q.png"),
    ("knit", "art.png", "--yarns=stock --width=3 --carriers=2 --out=q.knit"),
  ][rng.below(2)]

  var words: List<Text> = [source], repeated = List<Text>()
  for option in options.words() {
    times = [1, 1, 2, 3][rng.below(4)]
    if times > 1 { repeated.push(option.cut('=').0) }
    for _ in 0..times { words.push(option.replace("=", ["=", " "][rng.below(2)])) }
  }

  rng.shuffle(edit words)
  line = "{command} {words.join(" ")}"
  with_tool(() => {
    write_file("p.knit", steady())
    if repeated.first() is some(option) and ["--from", "--to", "--yarns"].has(option) {
      // The file is missing, so reading it first would give a different message.
      for given in [line, line.replace(source, "missing")] {
        expect run_command(given) == refusal("{option} can only be given once")
      }

      expect read_file_bytes("q.knit") is none and read_file_bytes("q.png") is none
    } else {
      result = run_command(line)
      expect result.exit_code == 0 and result == run_command("{command} {source} {options}")
    }
  })
}

test "a yarn or a file may have an option's name" with scenarios {
  with_tool(() => {
    write_file("odd", "#000000 --from\n#ffffff --to\n")
    expect run_command("knit art.png --yarns odd --width 3 --out=--from").exit_code == 0
    expect run_command("recolor --from=--from --to=--to -o q.knit -- --from").exit_code == 0
  })
}
