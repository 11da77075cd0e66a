// Runs the real main on a simulated machine, and makes the files that its tests start from.

import server/scenarios { CommandResult, read_file_bytes, run_command, write_file }
import ./machine { YarnId }
import ./main
import ./packing
import ./program { Program, Row, Setup, StitchShape }
import ./stock

// From the bottom up, its three lines are KWK, KRR and BBW.
pub const artwork: [u8] = embed "../test/small.png"
pub const stock_text = "#000000 Black\n#ffffff White\n#ff0000 Red\n#00ff00 Green\n#0000ff Blue\n"
pub const knit_small = "knit art.png --yarns stock --width 3 --stitch 1:1 --carriers 2"

pub const small_summary = """
  width              3
  rows               3
  carriers           2
  swaps              3
  yarns              4
  stitches           9
                     3  #000000 Black
                     2  #ffffff White
                     2  #ff0000 Red
                     2  #0000ff Blue

  """

pub fn with_tool(scene: fn()) {
  scenarios.run(main.main, autostart: false, files: [("stock", stock_text)], () => {
    write_file("art.png", artwork)
    scene()
  })
}

pub fn refusal(message: Str) -> CommandResult {
  CommandResult { exit_code: 2, stderr: "yarnfit: {message}\n" }
}

pub fn saved(path: Str) -> List<u8> { read_file_bytes(path) else panic("the file wasn't written") }

// Runs a command that has to report a program of this size, and returns the rest of its report on
// one line.
pub fn short_report(command: Str, width: Int, rows: Int) -> Text {
  result = run_command(command)
  expect result.exit_code == 0
  sizes = "width{"{width}".pad_start(15)}\nrows{"{rows}".pad_start(16)}\n"
  expect result.stdout.starts_with(sizes)
  lines = result.stdout.lines()[2..].filter(line => not line.is_empty())
  lines.map(line => line.words().list().join(" ")).join(", ")
}

const named_colors = """
  #16161a Black
  #1b2447 Navy
  #2f6b3a Fern
  #6e1a2c Claret
  #1d5f6e Petrol
  #45291e Peat
  #77743a Olive
  #777445 Dark olive
  """

// Packs a program whose stock has these of the named colors. A row such as "Navy Fern: 1 2 2" has
// the yarn on each carrier, and then each stitch's carrier, from 1.
pub fn packed_program(names: [Str], rows: [Str]) -> List<u8> {
  known = stock.parse(named_colors) catch _ { panic("the named colors are a stock list") }
  yarns = names.map(name => known.first_where(yarn => yarn.name == name) else panic("it's named"))
  knitted = rows.map(row => {
    (loaded, some(stitches)) = row.cut(':') else panic("a row has a colon")
    Row {
      loaded: loaded.words().map(name => YarnId(names.find(name) else panic("it's in stock"))),
      stitches: stitches.words().map(carrier => carrier[0] - '1'),
    }
  })

  setup = Setup {
    width: knitted[0].stitches.size,
    stitch: StitchShape { width: 4, height: 3 },
    carriers: knitted[0].loaded.size,
    stock: yarns,
  }

  packing.encode(Program.of(setup, knitted) else panic("the sample is valid"))
}

// Peat is threaded but idle, and Petrol and Dark olive are only in the stock.
pub fn approved() -> List<u8> {
  packed_program(
    ["Navy", "Fern", "Claret", "Petrol", "Peat", "Dark olive"],
    [
      "Navy Fern Peat: 1 2 2 1",
      "Navy Fern Peat: 2 2 1 1",
      "Navy Claret Peat: 1 2 2 2",
      "Navy Fern Peat: 1 1 2 1",
    ],
  )
}

pub fn with_approved(scene: fn()) {
  with_tool(() => {
    write_file("p.knit", approved())
    scene()
  })
}

// Fern, Navy and Peat are threaded, with no swaps. Olive and Claret are only in the stock.
pub fn steady() -> List<u8> {
  packed_program(
    ["Fern", "Navy", "Peat", "Olive", "Claret"],
    ["Fern Navy Peat: 1 2 3", "Fern Navy Peat: 1 1 2"],
  )
}
