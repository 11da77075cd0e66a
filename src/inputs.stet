// Reads the files that a command is given.

import cli
import io
import ./chart { Chart }
import ./failure { Failure, bad_file }
import ./job { Job }
import ./machine { max_count }
import ./packing
import ./png
import ./program { Program }
import ./stock { Stock }
import ./survey { Survey }

pub fn read_program(file: cli.File) -> Program {
  packed = read(file)
  packing.decode(packed) catch e { fail bad_file(file, "{e}") }
}

pub fn read_stock(file: cli.File) -> Stock {
  bytes = read(file)
  text = bytes.utf8() else fail bad_file(file, "this isn't UTF-8 text")
  stock.parse(text) catch e { fail bad_file(file, "{e}") }
}

pub fn read_artwork(file: cli.File, job: Job) -> Survey {
  stream_artwork(file, job) else read_whole_artwork(file, job)
}

type OpenPng { file: io.File, file_size: Size }

OpenPng is png.Source {
  fn size(self) -> Size { @file_size }

  fn read(self, at: Size, size: Size) -> List<u8> fails png.Unusual {
    if at + size > @file_size { fail png.Unusual {} }
    (@file.read_exact(at, size) catch _ { none }) else fail png.Unusual {}
  }
}

// Returns none if anything is unusual or wrong, which `read_whole_artwork` then deals with.
fn stream_artwork(artwork: cli.File, job: Job) -> Survey? {
  claim never uses files except [files.read]
  claim if result is some(survey) { survey.chart.width == job.setup.width }

  {
    // Opening a pipe here would lose what's in it.
    if (try io.stat(artwork.path())).kind is not :file { return none }
    opened = io.open(artwork.path())
    source = OpenPng { file_size: opened.size(), file: opened }
    source.file.fail_if_changed(() => Survey.of_png(source, job))
  } catch _ {
    none
  }
}

fn read_whole_artwork(file: cli.File, job: Job) -> Survey {
  claim if succeeds { result.chart.width == job.setup.width }

  // A picture can be thousands of times the size of its file, so it's only decoded if it will fit.
  claim before png.decode(bytes) {
    last png.sides_of(bytes) returned (width, height)
      and chart.rows_for(width, height, job.setup.width, job.setup.stitch) <= max_count
  }

  bytes = read(file)
  (width, height) = png.sides_of(bytes) catch e { fail bad_file(file, "{e}") }
  rows = chart.rows_for(width, height, job.setup.width, job.setup.stitch)
  if rows > max_count {
    fail bad_file(file, "this needs {rows} rows, and a program holds {max_count}")
  }

  picture = png.decode(bytes) catch e { fail bad_file(file, "{e}") }
  Survey.of(Chart.of(picture, job.setup.width, rows), job)
}

fn read(file: cli.File) -> List<u8> {
  claim if succeeds { last io.read(file.path()) returned bytes and result == bytes }

  io.read(file.path()) catch e { fail Failure.bad_input("{e.unquoted()}") }
}
