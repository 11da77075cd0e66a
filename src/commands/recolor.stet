// Changes one yarn in a saved program, by name.

import cli
import ../failure { Failure, bad_file }
import ../inputs { read_program }
import ../machine { YarnId }
import ../outputs
import ../packing
import ../program { Program }
import ../recoloring { Change }
import ../stock { Stock }

pub data Recolor {
  from: Text,          // the yarn to take out
  to: Text,            // the yarn from the program's stock to knit in its place
  out: cli.File,       // where to write the new program
  preview: cli.File?,  // where to write a PNG of the knitted fabric
}

pub Recolor is cli.Cli { from as "--from NAME", to as "--to NAME", out as "-o --out" }

pub fn run(source: cli.File, options: Recolor) {
  // The bytes that are saved hold the program that was read, with the named yarn changed.
  claim before outputs.save_program(_, packed) {
    last inputs.read(source) returned bytes
      and packing.decode(bytes) returns original
      and packing.decode(packed) returns program
      and is_as_asked(program, original, options)
  }

  program = read_recolored(source, options)
  outputs.check(options.out, options.preview, [source])
  outputs.deliver(program, options.out, options.preview, :loading_sheet)
}

spec fn is_as_asked(program: Program, original: Program, options: Recolor) -> Bool {
  yarns = original.setup.stock
  yarns.find_where(yarn => yarn.name == options.from) is some(from)
    and yarns.find_where(yarn => yarn.name == options.to) is some(to)
    and from != to
    and recoloring.is_recoloring(program, original, Change { from: YarnId(from), to: YarnId(to) })
}

// The original is dropped when this returns, which leaves room to read the new program back.
fn read_recolored(source: cli.File, options: Recolor) -> Program {
  claim if succeeds {
    last inputs.read(source) returned bytes
      and packing.decode(bytes) returns original
      and is_as_asked(result, original, options)
  }

  original = read_program(source)
  from = yarn_named(options.from, "--from", original.setup.stock, source)
  to = yarn_named(options.to, "--to", original.setup.stock, source)
  if from == to {
    fail Failure.bad_input("--from and --to both name {options.from}")
  }

  recoloring.recolor(original, Change { from, to })
}

// Unlike a stock list, a program that's read may have two yarns with one name.
fn yarn_named(name: Str, option: Str, yarns: Stock, source: cli.File) -> YarnId {
  id = yarns.find_where(yarn => yarn.name == name)
    else fail bad_file(source, "{option} names {name}, which isn't in this program's stock")
  if yarns[id + 1..].any(yarn => yarn.name == name) {
    fail bad_file(source, "{option} names {name}, which is in this program's stock more than once")
  }

  YarnId(id)
}
