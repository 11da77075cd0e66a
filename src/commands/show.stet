// Reports on a saved program.

import cli
import ../inputs { read_program }
import ../outputs

pub data Show {
  preview: cli.File?,  // where to write a PNG of the knitted fabric
}

pub Show is cli.Cli

pub fn run(source: cli.File, options: Show) {
  outputs.present(read_program(source), source, options.preview, :loading_sheet)
}
