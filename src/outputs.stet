// All that a run writes, in this order:
//
// 1. `check` refuses an output that would replace an input, and a program that would go where the
//    report is printed. It comes before the slow work, and before anything is written.
// 2. The program is packed, read back and saved.
// 3. The preview is saved, unless it names the program's file, which is refused. If it names the
//    file where the report is printed, it's printed there instead.
// 4. The report is printed.
//
// `deliver` does the last three, and `present` the last two. The claims in main.stet hold every
// command to these rules.

import cli
import io
import parallel
import ./failure { Failure, bad_file }
import ./packing
import ./preview
import ./program { Program }
import ./report { Ending }

pub fn check(program_file: cli.File, preview_file: cli.File?, inputs: [cli.File]) {
  check_apart(program_file, inputs)

  // A report in the program's file would spoil one or the other.
  if is_standard_output(program_file.path()) {
    fail bad_file(program_file, "the report is printed there")
  }

  if preview_file is some(file) { check_apart(file, inputs) }
}

// Saves a new program, and then presents it.
pub fn deliver(
  take planned: Program,
  program_file: cli.File,
  preview_file: cli.File?,
  ending: Ending,
) {
  claim before save_program(_, packed) { holds(packed, old planned) }

  // The preview and the report come from the packed bytes, since those are what the machine gets.
  packed = packing.encode(planned)
  program = read_back(packed, planned) else panic("a packed program reads back the same")
  save_program(program_file, packed)
  present(program, program_file, preview_file, ending)
}

// Writes the preview and the report of a program that's already in its file.
pub fn present(program: Program, program_file: cli.File, preview_file: cli.File?, ending: Ending) {
  if preview_file is some(file) { save_preview(file, program, program_file) }
  print_report(report.whole(program, ending))
}

pub spec fn holds(packed: [u8], program: Program) -> Bool {
  packing.decode(packed) returns decoded and decoded == program
}

// Returns none unless the bytes hold exactly the planned program.
fn read_back(packed: [u8], take planned: Program) -> Program? {
  claim (result is not none) == (packing.decode(packed) returns program and program == old planned)
  claim if result is some(program) { program == old planned }

  program = packing.decode(packed) catch _ { return none }
  is_same = program.setup == planned.setup
    and program.rows.size == planned.rows.size
    and parallel
      .filled_by(program.rows.size, at => program.rows[at] == planned.rows[at])
      .all(it => it)
  if is_same { program } else { none }
}

// This has its own name so that claims can tell it from saving a preview.
fn save_program(file: cli.File, packed: [u8]) {
  claim if succeeds { save(file, packed) returned _ }

  save(file, packed)
}

// The program's file has to exist by now, or a link to it wouldn't be noticed.
fn save_preview(file: cli.File, program: Program, program_file: cli.File) {
  claim before save(_, bytes) {
    last preview.png_of(program) returned drawn and bytes == drawn
  }

  claim before io.save(path, _, _) { io.is_same_file(path, program_file.path()) returned false }
  claim before print_preview(_, bytes) {
    last preview.png_of(program) returned drawn
      and bytes == drawn
      and io.is_same_file(file.path(), program_file.path()) returned false
      and is_standard_output(file.path()) returned true
  }

  claim if succeeds {
    save(file, _) returned _ or print_preview(file, _) returned _
  }

  check_apart(file, [program_file])
  image = preview.png_of(program)
  if is_standard_output(file.path()) { print_preview(file, image) } else { save(file, image) }
}

fn print_preview(file: cli.File, bytes: [u8]) {
  claim if succeeds { io.printed() == bytes }

  io.write_stdout(bytes) catch e { fail Failure.write_failed("{file.text()}: {e.reason}") }
}

fn print_report(text: [u8]) {
  claim if succeeds { io.printed() == text }

  io.with_stdout(add => add(text)) catch e {
    fail Failure.write_failed("the report is incomplete: {e}")
  }
}

fn save(file: cli.File, bytes: [u8]) {
  claim if succeeds { io.save(file.path(), bytes) returned _ }

  io.save(file.path(), bytes) catch e { fail Failure.write_failed("{e.unquoted()}") }
}

// Fails if writing the output would replace one of the other files.
fn check_apart(output: cli.File, others: [cli.File]) {
  claim if succeeds {
    every other in others { io.is_same_file(output.path(), other.path()) returned false }
  }

  for other in others {
    is_same = io.is_same_file(output.path(), other.path()) catch e {
      fail Failure.write_failed("{e.unquoted()}")
    }

    if is_same {
      fail bad_file(output, "writing this would overwrite {other.text()}")
    }
  }
}

// /dev/null doesn't count, since it keeps nothing.
fn is_standard_output(path: Path) -> Bool {
  (io.is_same_file(path, "/dev/stdout") and not io.is_same_file(path, "/dev/null")) catch e {
    fail Failure.write_failed("{e.unquoted()}")
  }
}
