// Writes programs, previews and reports.

import cli
import io
import parallel
import ./failure { Failure, bad_file }
import ./packing
import ./preview
import ./program { Program }

// Fails if writing the output would replace one of the other files.
pub fn check_apart(output: cli.File, others: [cli.File]) {
  claim if succeeds {
    every other in others { io.is_same_file(output.path(), other.path()) returned false }
  }

  for other in others {
    is_same = io.is_same_file(output.path(), other.path()) catch e {
      fail Failure.write_failed("{e.unquoted()}")
    }

    if is_same {
      fail bad_file(output, "writing this would overwrite {other.text()}")
    }
  }
}

// Fails if the report would be printed into the program's file, which would spoil one or the other.
pub fn check_apart_from_report(output: cli.File) {
  if is_standard_output(output.path()) { fail bad_file(output, "the report is printed there") }
}

// /dev/null doesn't count, since it keeps nothing.
fn is_standard_output(path: Path) -> Bool {
  (io.is_same_file(path, "/dev/stdout") and not io.is_same_file(path, "/dev/null")) catch e {
    fail Failure.write_failed("{e.unquoted()}")
  }
}

// Returns none unless the bytes hold exactly the planned program.
pub fn read_back(packed: [u8], take planned: Program) -> Program? {
  claim (result is not none) == (packing.decode(packed) returns program and program == old planned)
  claim if result is some(program) { program == old planned }

  program = packing.decode(packed) catch _ { return none }
  is_same = program.setup == planned.setup
    and program.rows.size == planned.rows.size
    and parallel
      .filled_by(program.rows.size, at => program.rows[at] == planned.rows[at])
      .all(it => it)
  if is_same { program } else { none }
}

// This has its own name so that claims can tell it from saving a preview.
pub fn save_program(file: cli.File, packed: [u8]) {
  claim if succeeds { save(file, packed) returned _ }

  save(file, packed)
}

// The program's file has to exist by now, or a link to it wouldn't be noticed.
pub fn save_preview(file: cli.File, program: Program, program_file: cli.File) {
  claim before save(_, bytes) {
    last preview.png_of(program) returned drawn and bytes == drawn
  }

  claim before io.save(path, _, _) { io.is_same_file(path, program_file.path()) returned false }
  claim before print_preview(_, bytes) {
    last preview.png_of(program) returned drawn
      and bytes == drawn
      and io.is_same_file(file.path(), program_file.path()) returned false
      and is_standard_output(file.path()) returned true
  }

  claim if succeeds {
    save(file, _) returned _ or print_preview(file, _) returned _
  }

  check_apart(file, [program_file])
  image = preview.png_of(program)
  if is_standard_output(file.path()) { print_preview(file, image) } else { save(file, image) }
}

fn print_preview(file: cli.File, bytes: [u8]) {
  claim if succeeds { io.printed() == bytes }

  io.write_stdout(bytes) catch e { fail Failure.write_failed("{file.text()}: {e.reason}") }
}

fn save(file: cli.File, bytes: [u8]) {
  claim if succeeds { io.save(file.path(), bytes) returned _ }

  io.save(file.path(), bytes) catch e { fail Failure.write_failed("{e.unquoted()}") }
}

pub fn print_report(text: [u8]) {
  claim if succeeds { io.printed() == text }

  io.with_stdout(add => add(text)) catch e {
    fail Failure.write_failed("the report is incomplete: {e}")
  }
}
