// The command line.

import cli
import io
import system
import ./carriers { changed_carriers }
import ./failure { Failure, bad_file }
import ./inputs { read_artwork, read_program, read_stock, stream_artwork }
import ./limits { Limits, SwapLimit, allows }
import ./machine { CarrierCount, Extent, YarnId, max_count }
import ./outputs
import ./packing
import ./planner { Plan }
import ./program { Program, StitchShape, yarns_loaded_in }
import ./recoloring { Change }
import ./report
import ./schedule { SwapCost }
import ./stock { Stock }
import ./survey { Request }

// Reduces artwork to stocked yarns, with only a few in each row.
type Command =
  | knit(artwork: cli.File, Knit)        // turn a PNG into a stitch program
  | show(program: cli.File, Show)        // print a stitch program's counts and its swaps
  | recolor(program: cli.File, Recolor)  // change one yarn in a stitch program

data Knit {
  yarns: cli.File,  // the stock, with a line such as `#b3202c Holly red` for each yarn
  out: cli.File,  // where to write the packed program
  preview: cli.File?,  // where to write a PNG of the knitted fabric
  width: Extent = 200,  // the stitches in a row
  stitch: StitchShape = StitchShape { width: 4, height: 3 },  // a stitch's width to its height
  carriers: CarrierCount = 4,  // the yarns that the machine can carry at once
  swap_cost: SwapCost = 10_000,  // the color error that a swap is worth; black for white is 19600
  max_swaps: SwapLimit?,  // the most swaps that the program may make
  max_yarns: Extent?,  // the most yarns that may ever be on a carrier
  keep: List<Text>,  // a yarn that stays on a carrier from the first row to the last
}

data Show {
  preview: cli.File?,  // where to write a PNG of the knitted fabric
}

data Recolor {
  from: Text,          // the yarn to take out
  to: Text,            // the yarn from the program's stock to knit in its place
  out: cli.File,       // where to write the new program
  preview: cli.File?,  // where to write a PNG of the knitted fabric
}

Command is cli.Cli

Knit is cli.Cli {
  out as "-o --out", stitch as "--stitch W:H", keep as "--keep NAME"
}

Recolor is cli.Cli { from as "--from NAME", to as "--to NAME", out as "-o --out" }

// Nothing is saved until it has been found to be none of the files that this run has read.
claim before io.save(output, _, _) {
  every io.read(input, _) returned _ { io.is_same_file(output, input) returned false }
    and every io.open(input) returned _ { io.is_same_file(output, input) returned false }
}

// The same goes for a preview that's printed.
claim before outputs.print_preview(file, _) {
  every io.read(input, _) returned _ { io.is_same_file(file.path(), input) returned false }
    and every io.open(input) returned _ { io.is_same_file(file.path(), input) returned false }
}

// Nothing is saved over the file where the report is printed, which would lose the report.
claim before io.save(output, _, _) { outputs.is_standard_output(output) returned false }

claim never uses files except [io.save, io.is_same_file, io.read, stream_artwork]

fn main() -> u8 {
  if repeated_option() is some(name) { return report_error(2, "{name} can only be given once") }
  command = cli.read<Command>("yarnfit") catch e { return cli.report(e) }
  run(command) catch failure {
    return match failure {
      :bad_input(message) => report_error(2, message)
      :write_failed(message) => report_error(3, message)
    }
  }

  0
}

// The parser keeps only an option's last value, but a user who repeats one of these means both. It
// refuses a separate value that starts with two dashes, so before `--` such a word is an option.
fn repeated_option() -> Text? {
  words = Env.args()
  options = words[..words.find_where(word => word == "--") else words.size]
  for name in ["--from", "--to", "--yarns"] {
    if options.count(word => word.cut('=').0 == name) > 1 { return name }
  }

  none
}

fn run(command: Command) {
  // Each file that the user asked for is written, and the preview is kept off the program's.
  claim if succeeds and command is not :show(_, _) {
    outputs.save_program(command.program_file(), _) returned _
  }

  claim if succeeds and command.preview_file() is some(file) {
    outputs.save_preview(file, _, command.program_file()) returned _
  }

  // Nothing is printed but a preview that was asked for there, and then one report.
  claim never uses Stdout except [outputs.print_preview, outputs.print_report]
  claim before outputs.print_preview(_, _) { outputs.print_report never called }
  claim outputs.print_report.calls.size <= 1

  // The preview and the whole report are of the program in the file.
  claim before outputs.save_preview(_, shown, _) { is_in_its_file(shown, command) }
  claim if succeeds {
    last outputs.print_report(output) returned _
      and last report.whole(reported, _) returned whole
      and output == whole.bytes
      and report.summary_of(reported).is_prefix_of(output)
      and is_in_its_file(reported, command)
  }

  match command {
    :knit(artwork, options) => knit(artwork, options)
    :show(source, options) => show(source, options)
    :recolor(source, options) => recolor(source, options)
  }
}

spec fn Command.program_file(self) -> cli.File {
  match self {
    :knit(_, options) => options.out
    :show(source, _) => source
    :recolor(_, options) => options.out
  }
}

spec fn Command.preview_file(self) -> cli.File? {
  match self {
    :knit(_, options) => options.preview
    :show(_, options) => options.preview
    :recolor(_, options) => options.preview
  }
}

// Whether this is the program that `show` read, or that another command saved.
spec fn is_in_its_file(program: Program, command: Command) -> Bool {
  if command is :show(_, _) {
    last inputs.read(command.program_file()) returned packed and outputs.holds(packed, program)
  } else {
    last outputs.save_program(command.program_file(), packed) returned _
      and outputs.holds(packed, program)
  }
}

fn knit(artwork: cli.File, options: Knit) {
  // The bytes that are saved hold a program for the user's machine and the user's stock.
  claim before outputs.save_program(_, packed) {
    packing.decode(packed) returns program
      and last read_stock returned yarns
      and program.setup.stock == yarns
      and program.setup.carriers
        == min(min(options.carriers, yarns.size), options.max_yarns else max_count)
      and program.setup.width == options.width
      and program.setup.stitch == options.stitch
  }

  // That program keeps to the user's limits.
  claim before outputs.save_program(_, packed) {
    packing.decode(packed) returns program and is_within_limits(program, options)
  }

  // It's the one that was planned with the user's price, limit on swaps and kept yarns, and the
  // report is of just those bytes.
  claim if succeeds {
    last planner.plan(_, _, price, given) returned plan
      and price == options.swap_cost
      and given.max_swaps == options.max_swaps
      and last outputs.save_program(_, packed) returned _
      and packing.decode(packed) returns program
      and program == plan.program
      and given.kept.size == options.keep.size
      and have_names(given.kept, options.keep, program.setup.stock)
      and last outputs.print_report(output) returned _
      and output
        == report.summary_of(program)
          + report.line_of("error", plan.error)
          + report.line_of("cost", plan.cost)
  }

  yarns = read_stock(options.yarns)
  job = limits_of(options, yarns)
  request = Request {
    width: options.width,
    stitch: options.stitch,
    stock: yarns,
    carriers: min(options.carriers, options.max_yarns else options.carriers),
    kept: job.kept,
  }

  wanted = stream_artwork(artwork, request) else read_artwork(artwork, request)
  outputs.check(options.out, options.preview, [artwork, options.yarns])
  Plan { program, error, cost, .. } = planner.plan(wanted, yarns, options.swap_cost, job)
  outputs.deliver(program, options.out, options.preview, :costs(error, cost))
}

// Whether a program is within the limits as the user gave them.
spec fn is_within_limits(program: Program, options: Knit) -> Bool {
  rows = program.rows
  swaps = range_list(1, rows.size).sum(at => changed_carriers(rows[at - 1].loaded, rows[at].loaded))
  allows(options.max_swaps, swaps)
    and allows(options.max_yarns, yarns_loaded_in(rows, program.setup.stock.size))
    and every row in rows { have_names(row.loaded, options.keep, program.setup.stock) }
}

// Whether the first yarns have these names, in order.
spec fn have_names(yarns: [YarnId], names: [Text], stock: Stock) -> Bool {
  names.size <= yarns.size
    and every at, name in names { yarns[at] < stock.size and stock[yarns[at]].name == name }
}

fn limits_of(options: Knit, yarns: Stock) -> Limits {
  claim if succeeds {
    result.kept.size == options.keep.size and have_names(result.kept, options.keep, yarns)
  }

  var kept = List<YarnId>()
  for name in options.keep {
    id = yarns.find_where(yarn => yarn.name == name)
      else fail bad_file(options.yarns, "--keep names {name}, which isn't in this stock")
    if kept.has(YarnId(id)) { fail Failure.bad_input("--keep names {name} twice") }
    kept.push(YarnId(id))
  }

  if kept.size > options.carriers {
    fail Failure.bad_input("{kept.size} yarns are kept, but --carriers is {options.carriers}")
  }

  if options.max_yarns is some(most) and kept.size > most {
    fail Failure.bad_input("{kept.size} yarns are kept, but --max-yarns is {most}")
  }

  Limits { max_swaps: options.max_swaps, max_yarns: options.max_yarns, kept }
}

fn show(source: cli.File, options: Show) {
  outputs.present(read_program(source), source, options.preview, :loading_sheet)
}

fn recolor(source: cli.File, options: Recolor) {
  // The bytes that are saved hold the program that was read, with the named yarn changed.
  claim before outputs.save_program(_, packed) {
    last inputs.read(source) returned bytes
      and packing.decode(bytes) returns original
      and packing.decode(packed) returns program
      and is_as_asked(program, original, options)
  }

  program = read_recolored(source, options)
  outputs.check(options.out, options.preview, [source])
  outputs.deliver(program, options.out, options.preview, :loading_sheet)
}

spec fn is_as_asked(program: Program, original: Program, options: Recolor) -> Bool {
  yarns = original.setup.stock
  yarns.find_where(yarn => yarn.name == options.from) is some(from)
    and yarns.find_where(yarn => yarn.name == options.to) is some(to)
    and from != to
    and recoloring.is_recoloring(program, original, Change { from: YarnId(from), to: YarnId(to) })
}

// The original is dropped when this returns, which leaves room to read the new program back.
fn read_recolored(source: cli.File, options: Recolor) -> Program {
  claim if succeeds {
    last inputs.read(source) returned bytes
      and packing.decode(bytes) returns original
      and is_as_asked(result, original, options)
  }

  original = read_program(source)
  from = yarn_named(options.from, "--from", original.setup.stock, source)
  to = yarn_named(options.to, "--to", original.setup.stock, source)
  if from == to {
    fail Failure.bad_input("--from and --to both name {options.from}")
  }

  recoloring.recolor(original, Change { from, to })
}

// Unlike a stock list, a program that's read may have two yarns with one name.
fn yarn_named(name: Str, option: Str, yarns: Stock, source: cli.File) -> YarnId {
  id = yarns.find_where(yarn => yarn.name == name)
    else fail bad_file(source, "{option} names {name}, which isn't in this program's stock")
  if yarns[id + 1..].any(yarn => yarn.name == name) {
    fail bad_file(source, "{option} names {name}, which is in this program's stock more than once")
  }

  YarnId(id)
}

fn report_error(exit_code: u8, message: Str) -> u8 {
  io.report(exit_code, "yarnfit: {system.unquoted_line(message)}")
}
