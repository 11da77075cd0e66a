// Turns a PNG into a stitch program.

import cli
import ../failure { Failure, bad_file }
import ../inputs { read_artwork, read_stock }
import ../job { Job, palette_of }
import ../limits { Limits, SwapLimit, allows }
import ../machine { CarrierCount, Extent, YarnId, max_count }
import ../outputs
import ../packing
import ../planner { Plan }
import ../program { Program, Setup, StitchShape, total_carrier_swaps, yarns_loaded_in }
import ../report
import ../schedule { SwapCost }
import ../stock { Stock }

pub data Knit {
  yarns: cli.File,  // the stock, with a line such as `#b3202c Holly red` for each yarn
  out: cli.File,  // where to write the packed program
  preview: cli.File?,  // where to write a PNG of the knitted fabric
  width: Extent = 200,  // the stitches in a row
  stitch: StitchShape = StitchShape { width: 4, height: 3 },  // a stitch's width to its height
  carriers: CarrierCount = 4,  // the yarns that the machine can carry at once
  swap_cost: SwapCost = 10_000,  // the color error that a swap is worth; black for white is 19600
  max_swaps: SwapLimit?,  // the most swaps that the program may make
  max_yarns: Extent?,  // the most yarns that may ever be on a carrier
  keep: List<Text>,  // a yarn that stays on a carrier from the first row to the last
}

pub Knit is cli.Cli {
  out as "-o --out", stitch as "--stitch W:H", keep as "--keep NAME"
}

pub fn run(artwork: cli.File, options: Knit) {
  // The bytes that are saved hold a program for the user's machine and the user's stock.
  claim before outputs.save_program(_, packed) {
    packing.decode(packed) returns program
      and last read_stock returned yarns
      and is_as_asked(program.setup, options, yarns)
  }

  // That program keeps to the user's limits.
  claim before outputs.save_program(_, packed) {
    packing.decode(packed) returns program and is_within_limits(program, options)
  }

  // It's the one that was planned with the user's price, limit on swaps, shades and kept yarns, and
  // the report is of just those bytes.
  claim if succeeds {
    last planner.plan(_, given) returned plan
      and given.swap_cost == options.swap_cost
      and given.limits.max_swaps == options.max_swaps
      and last outputs.save_program(_, packed) returned _
      and packing.decode(packed) returns program
      and program == plan.program
      and identical(given.palette, palette_of(program.setup.stock))
      and given.limits.kept.size == options.keep.size
      and have_names(given.limits.kept, options.keep, program.setup.stock)
      and last outputs.print_report(output) returned _
      and output
        == report.summary_of(program)
          + report.line_of("error", plan.error)
          + report.line_of("cost", plan.cost)
  }

  job = job_of(options, read_stock(options.yarns))
  survey = read_artwork(artwork, job)
  outputs.check(options.out, options.preview, [artwork, options.yarns])
  Plan { program, error, cost, .. } = planner.plan(survey, job)

  // This is quicker to prove of the plan than of the bytes that it's packed into.
  prove is_within_limits(program, options)
  outputs.deliver(program, options.out, options.preview, :costs(error, cost))
}

// Whether a setup has the user's stock, width and stitch, and as many of their carriers as it can
// fill.
spec fn is_as_asked(setup: Setup, options: Knit, yarns: Stock) -> Bool {
  setup.stock == yarns
    and setup.carriers == min(min(options.carriers, yarns.size), options.max_yarns else max_count)
    and setup.width == options.width
    and setup.stitch == options.stitch
}

// Whether a program is within the limits as the user gave them.
spec fn is_within_limits(program: Program, options: Knit) -> Bool {
  rows = program.rows
  allows(options.max_swaps, total_carrier_swaps(rows))
    and allows(options.max_yarns, yarns_loaded_in(rows, program.setup.stock.size))
    and every row in rows { have_names(row.loaded, options.keep, program.setup.stock) }
}

// Whether the first yarns have these names, in order.
spec fn have_names(yarns: [YarnId], names: [Text], stock: Stock) -> Bool {
  names.size <= yarns.size
    and every at, name in names { yarns[at] < stock.size and stock[yarns[at]].name == name }
}

fn job_of(options: Knit, take yarns: Stock) -> Job {
  claim if succeeds {
    is_as_asked(result.setup, options, old yarns)
      and identical(result.palette, palette_of(result.setup.stock))
      and result.swap_cost == options.swap_cost
      and result.limits.max_swaps == options.max_swaps
      and result.limits.max_yarns == options.max_yarns
      and result.limits.kept.size == options.keep.size
      and have_names(result.limits.kept, options.keep, result.setup.stock)
  }

  limits = limits_of(options, yarns)
  asked = Setup {
    width: options.width,
    stitch: options.stitch,
    carriers: options.carriers,
    stock: yarns,
  }

  Job.new(asked, options.swap_cost, limits)
}

fn limits_of(options: Knit, yarns: Stock) -> Limits {
  claim if succeeds {
    result.kept.size == options.keep.size and have_names(result.kept, options.keep, yarns)
  }

  var kept = List<YarnId>()
  for name in options.keep {
    id = yarns.find_where(yarn => yarn.name == name)
      else fail bad_file(options.yarns, "--keep names {name}, which isn't in this stock")
    if kept.has(YarnId(id)) { fail Failure.bad_input("--keep names {name} twice") }
    kept.push(YarnId(id))
  }

  if kept.size > options.carriers {
    fail Failure.bad_input("{kept.size} yarns are kept, but --carriers is {options.carriers}")
  }

  if options.max_yarns is some(most) and kept.size > most {
    fail Failure.bad_input("{kept.size} yarns are kept, but --max-yarns is {most}")
  }

  Limits { max_swaps: options.max_swaps, max_yarns: options.max_yarns, kept }
}
