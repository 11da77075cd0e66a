// Reads the command line and runs one of src/commands/. The claims here are about every command,
// and src/outputs.stet is the code that keeps them.

import cli
import io
import system
import ./commands/knit { Knit }
import ./commands/recolor { Recolor }
import ./commands/show { Show }
import ./inputs
import ./outputs
import ./report
import ./program { Program }

// Reduces artwork to stocked yarns, with only a few in each row.
type Command =
  | knit(artwork: cli.File, Knit)        // turn a PNG into a stitch program
  | show(program: cli.File, Show)        // print a stitch program's counts and its swaps
  | recolor(program: cli.File, Recolor)  // change one yarn in a stitch program

Command is cli.Cli

// Nothing is saved until it has been found to be none of the files that this run has read.
claim before io.save(output, _, _) {
  every io.read(input, _) returned _ { io.is_same_file(output, input) returned false }
    and every io.open(input) returned _ { io.is_same_file(output, input) returned false }
}

// The same goes for a preview that's printed.
claim before outputs.print_preview(file, _) {
  every io.read(input, _) returned _ { io.is_same_file(file.path(), input) returned false }
    and every io.open(input) returned _ { io.is_same_file(file.path(), input) returned false }
}

// Nothing is saved over the file where the report is printed, which would lose the report.
claim before io.save(output, _, _) { outputs.is_standard_output(output) returned false }

claim never uses files except [io.save, io.is_same_file, io.read, inputs.stream_artwork]

pub fn main() -> u8 {
  if repeated_option() is some(name) { return report_error(2, "{name} can only be given once") }
  command = cli.read<Command>("yarnfit") catch e { return cli.report(e) }
  run(command) catch failure {
    return match failure {
      :bad_input(message) => report_error(2, message)
      :write_failed(message) => report_error(3, message)
    }
  }

  0
}

// The parser keeps only an option's last value, but a user who repeats one of these means both. It
// refuses a separate value that starts with two dashes, so before `--` such a word is an option.
fn repeated_option() -> Text? {
  words = Env.args()
  options = words[..words.find_where(word => word == "--") else words.size]
  for name in ["--from", "--to", "--yarns"] {
    if options.count(word => word.cut('=').0 == name) > 1 { return name }
  }

  none
}

fn run(command: Command) {
  // Each file that the user asked for is written, and the preview isn't put in the program's.
  claim if succeeds and command is not :show(_, _) {
    outputs.save_program(command.program_file(), _) returned _
  }

  claim if succeeds and command.preview_file() is some(file) {
    outputs.save_preview(file, _, command.program_file()) returned _
  }

  // Nothing is printed but a preview that was asked for there, and then one report.
  claim never uses Stdout except [outputs.print_preview, outputs.print_report]
  claim before outputs.print_preview(_, _) { outputs.print_report never called }
  claim outputs.print_report.calls.size <= 1

  // The preview and the whole report are of the program in the file.
  claim before outputs.save_preview(_, shown, _) { is_in_its_file(shown, command) }
  claim if succeeds {
    last outputs.print_report(output) returned _
      and last report.whole(reported, _) returned whole
      and output == whole.bytes
      and report.summary_of(reported).is_prefix_of(output)
      and is_in_its_file(reported, command)
  }

  match command {
    :knit(artwork, options) => knit.run(artwork, options)
    :show(source, options) => show.run(source, options)
    :recolor(source, options) => recolor.run(source, options)
  }
}

spec fn Command.program_file(self) -> cli.File {
  match self {
    :knit(_, options) => options.out
    :show(source, _) => source
    :recolor(_, options) => options.out
  }
}

spec fn Command.preview_file(self) -> cli.File? {
  match self {
    :knit(_, options) => options.preview
    :show(_, options) => options.preview
    :recolor(_, options) => options.preview
  }
}

// Whether this is the program that `show` read, or that another command saved.
spec fn is_in_its_file(program: Program, command: Command) -> Bool {
  if command is :show(_, _) {
    last inputs.read(command.program_file()) returned packed and outputs.holds(packed, program)
  } else {
    last outputs.save_program(command.program_file(), packed) returned _
      and outputs.holds(packed, program)
  }
}

fn report_error(exit_code: u8, message: Str) -> u8 {
  io.report(exit_code, "yarnfit: {system.unquoted_line(message)}")
}
